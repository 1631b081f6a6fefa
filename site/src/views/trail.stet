// How far the donkey really leaned after each card, from the first at the top to the last.
import ../food { Tastes }
import ../round { Round }
import ../words { lean }

pub view Trail(round: Round, tastes: Tastes) {
  live differences = round.notebook.clues.map(clue => clue.stacks.difference(tastes))
  live apart = round.notebook.clues.map(clue => clue.stacks.apart(tastes))
  live reach = max(round.patience + 2, @apart.max() else 0)
  live edge = 90 * round.patience / @reach
  live row_height = 140 / max(@differences.size, 5)

  <figure>
    <figcaption>"How far apart, card by card"</figcaption>
    <svg
      class="trail"
      viewBox="-104 -20 208 192"
      role="img"
      aria-label="After each card: {@differences.map(lean).join(", ")}"
    >
      <rect class="outside" x="-104" y="-4" width="208" height="156" rx="8"/>
      <rect class="inside" x={-@edge} y="-4" width={2 * @edge} height="156"/>
      <text class="caption" y="-10">"← left better · right better →"</text>
      // The labels keep apart, however close a long walk has squeezed the edges.
      for direction in [-1, 1] {
        <path class="edge" d="M{direction * @edge} -4V159"/>
        <text class="patience" x={direction * max(@edge, 34)} y="170">
          "patience {round.patience}"
        </text>
      }
      for index, difference in @differences key index {
        from = if index == 0 { 0 } else { 90 * @differences[index - 1] / @reach }
        <path d="M{from} {index * @row_height}L{90 * difference / @reach} {(index + 1) * @row_height}"/>
      }
      for index, difference in @differences key index {
        <g
          class.too-far={@apart[index] > round.patience}
          transform="translate({90 * difference / @reach} {(index + 1) * @row_height})"
        >
          <circle r="7.5"/>
          <text y="3.5">"{@apart[index]}"</text>
        </g>
      }
    </svg>
  </figure>
}
