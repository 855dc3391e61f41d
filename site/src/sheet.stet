// The score sheet, which has a box for every count and checks each against the marks.
import ./board { Side, column_of }
import ./help { Steps }
import ./lane { Roll }
import ./layout { center_of }
import ./marks { Tally, tally }
import ./seen
import ./session
import ./spotlight
import ./stage
import ./watching
import ./words

pub view Sheet() {
  <section class="sheet" aria-label="Score sheet">
    for rack in reverse 1..=seen.rack {
      <Rack number={rack}/>
    }
    if seen.rolls.is_empty() and not session.game.is_over() { <Steps/> }
  </section>
}

view Rack(number: Int) {
  live rolls = seen.rolls
  live indexes =
    List.filled_by(@rolls.size, index => index).filter(index => @rolls[index].rack == number)

  <div class="rack">
    <header>
      <h3>"Rack {number}"</h3>
      if not @indexes.is_empty() {
        <button
          class="plain"
          aria-label="Show all of rack {number}"
          aria-pressed={spotlight.rolls == @indexes}
          on.click={spotlight.toggle(@indexes)}
        >
          "Show all"
        </button>
      }
    </header>
    if @indexes.is_empty() {
      <p>"Every pin is standing. Each ball's count will be written here."</p>
    }
    <ol>
      for index in @indexes {
        roll = @rolls.get(index) else continue
        <li><CountBox index={index} roll={roll}/></li>
      }
    </ol>
  </div>
}

type Status = open | met | broken

table remark(status: Status, is_the_house: Bool) -> Str {
  :open   | _     => "not settled"
  :met    | false => "met by your marks"
  :met    | true  => "met by the house's marks"
  :broken | _     => "broken by your marks"
}

fn status_of(left: Tally) -> Status {
  if left.is_broken() { :broken } else if left.blanks == 0 { :met } else { :open }
}

view CountBox(index: Int, roll: Roll) {
  live status = status_of(tally(roll, seen.marks))
  live summary =
    "Roll {index + 1}: {words.result_of(roll, session.side)}, {remark(@status, watching.is_on)}"

  <button
    class="plain count-box {@status.name} along-{roll.line.direction.name}"
    class.free={roll.is_free}
    class.touched={stage.cursor is some(square) and roll.squares.has(square)}
    aria-label={@summary}
    aria-pressed={spotlight.rolls.has(index)}
    on.click={spotlight.toggle([index])}
    on.pointerenter={if not event.touch { spotlight.preview(index) }}
    on.pointerleave={spotlight.preview(none)}
  >
    <small>
      if roll.is_free { "{index + 1} free" } else { "{index + 1}" }
    </small>
    <b>{roll.count}</b>
    <Diagram roll={roll} side={session.side}/>
  </button>
}

// A small board that shows the ball's line, and the player's mark on each square that it counted.
view Diagram(roll: Roll, side: Side) {
  live ends = roll.line.squares(side).sorted_by(column_of).map(center_of)
  live seams = List.filled_by(side - 1, seam => "M {seam + 1} 0 V {side} M 0 {seam + 1} H {side}")

  <svg viewBox="0 0 {side} {side}" aria-hidden="true">
    <path class="seams" d={@seams.join(" ")}/>
    <polyline class="way" points={@ends.map(end => "{end.x},{end.y}").join(" ")}/>
    for square in roll.squares {
      center = center_of(square)
      <circle class="is-{seen.marks[square].name}" cx={center.x} cy={center.y} r="0.36"/>
    }
  </svg>
}
