import ../rules/area { Letter }

// An area's letter on its color, so that nobody has to tell areas apart by color alone.
pub view Badge(letter: Letter) {
  <span class="letter" data-area={letter}>{letter.capital()}</span>
}
