<!doctype html>
<html lang="en">
<head>
  <meta charset="utf-8">
  <meta name="viewport" content="width=device-width, initial-scale=1">
  <title>Pollen Core Zones</title>
  <meta name="description" content="Choose plants and depths in a core of lake mud, invented or your own, and see which pollen zones survive.">
  %SCRIPTS%
  %STYLES%
</head>
<body></body>
</html>
