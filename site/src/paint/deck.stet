// What's behind the curtain.
import browser

import ../board { Square }
import ../game { Outcome }
import ../layout { Point, center_of, margin, stage_width }
import ../marks { Mark, Marks }
import ../pictures { Picture }
import ../progress { Ending }
import ./brush { Pen, brass, cream, disc, write }
import ./chalk
import ./effects { glow }
import ./props

pub fn picture(pen: Pen, picture: Picture, marks: Marks) {
  size = F64(picture.side())
  pen.fill_style = "#140c1c"
  pen.fill_rect(0, 0, size, size)
  for square in board.squares(picture.side()) {
    color = picture.color(square)
    tile(pen, center_of(square), color else "#20162b")
    if color is not none { props.pin(pen, center_of(square), 0.74, cream) }

    // A player who gave up is shown where their marks had gone wrong.
    if marks[square] == (if color is none { Mark.pin } else { Mark.gap }) {
      chalk.outline(pen, square, "white")
      chalk.correction(pen, square, marks[square])
    }
  }
}

fn tile(pen: Pen, center: Point, color: Str) {
  pen.fill_style = color
  pen.begin_path()
  pen.round_rect(center.x - 0.48, center.y - 0.48, 0.96, 0.96, 0.1)
  pen.fill()
}

table headline(outcome: Outcome, is_practice: Bool, is_the_house: Bool) -> Str {
  _         | _     | true  => "T H E   H O U S E"
  _         | true  | false => "P R A C T I C E"
  :strike   | false | false => "S T R I K E !"
  :spare    | false | false => "S P A R E !"
  :conceded | false | false => "I T   W A S"
}

// The apron goes dark, and the picture's name goes up in lights.
pub fn house_lights(pen: Pen, ending: Ending, is_the_house: Bool, strength: F64) {
  Ending { picture, outcome, is_practice } = ending
  (size, width) = (F64(picture.side()), stage_width(picture.side()))
  pen.save()
  pen.global_alpha = strength
  pen.fill_style = "rgb(26 6 18 / 0.88)"
  pen.fill_rect(-margin, -margin, width, width)
  if is_the_house or outcome != :conceded { bulbs(pen, size) }
  pen.global_alpha = strength * strength * strength
  pen.fill_style = brass
  write(pen, headline(outcome, is_practice, is_the_house), Point { x: size / 2.0, y: -0.78 }, 0.52)
  pen.fill_style = cream
  write(pen, picture.title, Point { x: size / 2.0, y: size + 0.76 }, 0.42)
  pen.restore()
}

fn bulbs(pen: Pen, size: F64) {
  (near, far) = (-0.28, size + 0.28)
  for bulb in 0..12 {
    along = (far - near) * F64(bulb) / 12.0
    for (x, y) in [
      (near + along, near),
      (far, near + along),
      (far - along, far),
      (near, far - along),
    ] {
      glow(pen, Point { x, y }, 0.2, "255 190 70", 0.55)
      pen.fill_style = "#fff4cf"
      disc(pen, Point { x, y }, 0.06)
    }
  }
}
