.entries { display: grid; gap: 0.4rem }
label { display: flex; align-items: center; gap: 0.6rem }
label > span { flex: 1; overflow-wrap: anywhere }
input { flex: none; width: 5.5rem; text-align: end }
p { margin: 0 }
