// Makes the row of headings that it's in tall enough for the longest of the plants' slanted names.
import unicode
import ./study

pub view NameRoom() {
  live names = study.flora.taxa.map(taxon => unicode.words(taxon.label).join(" ")).join("\n")

  <div class="name-room" data-names={@names} aria-hidden="true"></div>
}
