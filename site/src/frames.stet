// The strip of ten frames, which fills in like a bowler's score as the pictures are found.
import icons { Icon }

import ./board
import ./game { Outcome }
import ./layout { center_of }
import ./moves
import ./pictures { FrameNumber, Picture, Puzzle, frame_count }
import ./seen
import ./session
import ./words

table score_mark(outcome: Outcome) -> Str {
  :strike   => "X"
  :spare    => "/"
  :conceded => "–"
}

pub view Frames() {
  <nav class="frames" aria-label="Frames">
    for number in 1..=frame_count { <Frame number={number}/> }
    <button
      class="plain"
      aria-label="Open lane"
      data-tip="Open lane: endless creatures"
      aria-current={session.puzzle is :creature(_)}
      on.click={moves.open_lane()}
    >
      <small>"∞"</small>
      <span class="face"><Icon name={icons.ghost}/></span>
    </button>
    <p class="total">"Total " <strong>{seen.progress.frames_total()}</strong></p>
  </nav>
}

view Frame(number: FrameNumber) {
  live puzzle = Puzzle.frame(number)
  live is_current = session.puzzle == @puzzle
  live ending = seen.progress.ending(@puzzle)
  live score = seen.progress.result_of(@puzzle)
  live points = seen.progress.points_of(number)

  <button
    class="plain"
    aria-label={
      if @score is some(score) { "Frame {number}, {score.name}" } else { "Frame {number}" }
    }
    aria-description={@points.map(words.in_points)}
    aria-current={@is_current}
    on.click={moves.open(@puzzle)}
  >
    <small>{number}</small>
    if @score is some(score) { <b>{score_mark(score)}</b> }
    if @ending is some(ending) {
      <Thumbnail picture={ending.picture}/>
    } else {
      <span class="face curtained"></span>
    }
    if @points is some(points) { <span class="points">{points}</span> }
  </button>
}

view Thumbnail(picture: Picture) {
  <svg
    class="face"
    viewBox="-0.5 -0.5 {picture.side() + 1} {picture.side() + 1}"
    aria-hidden="true"
  >
    for square in board.squares(picture.side()) {
      color = picture.color(square) else continue
      center = center_of(square)
      <rect x={center.x - 0.5} y={center.y - 0.5} width="1" height="1" fill={color}/>
    }
  </svg>
}
