.alert { display: flex; align-items: center; justify-content: space-between; gap: 0.8rem; margin: 0; }
.alert p { min-width: 0; margin: 0; overflow-wrap: anywhere; }
.alert button { flex: none; }
