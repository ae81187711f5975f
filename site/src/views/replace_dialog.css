p { margin: 0 }
button { flex-basis: auto }
