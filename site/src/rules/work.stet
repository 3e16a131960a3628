// The work in hand, as it's kept in the browser for the next visit.
import crc
import json { Json }
import ./line { Line }
import ./scene { Scene }
import ./sheet { could_be_drawn }
import ./sketch { Sketch }
import ./stage { Stage }

pub type Work = drawing(List<Line>) | berg(Stage)
pub Work is Json

// A search, or a berg that has all melted, is kept as its drawing. Undo or Redo can come back to a
// berg that's half turned, and that's kept as it lay before.
pub fn Work.of(scene: Scene) -> Work {
  :afloat(berg) = scene.phase else return :drawing(scene.sketch.lines)
  :berg(Stage { ..berg.stage(), waterline: berg.turn?.from else berg.floe.waterline() })
}

// Whether time has made no difference to a scene that was kept as this.
pub fn Work.is_up_to_date(self, scene: Scene) -> Bool {
  :afloat(berg) = scene.phase else return true
  self is :berg(stage) and berg.lies_as(stage)
}

fn Work.newest_mark(self) -> Int {
  if self is :berg(stage) and stage.marks.last() is some(mark) { mark.number } else { -1 }
}

// It's none if the work couldn't have been made on this page.
pub fn Work.scene(self) -> Scene? {
  match self {
    :drawing(lines) if lines.all(line => could_be_drawn(line)) => Scene(Sketch.from_lines(lines))
    :drawing(_) => none
    :berg(stage) => Scene.from_stage(stage)
  }
}

// `change` is an id for the stroke, sweep or command that the work came from.
pub data Kept { change: Text, work: Work }
pub Kept is Json { is_saved = true }

// Whether this only brings the other up to date. Two tabs may have the same berg, and the one that
// has fallen behind mustn't take waterlines off it.
pub fn Kept.follows(self, other: Kept) -> Bool {
  @change == other.change and @work.newest_mark() >= other.work.newest_mark()
}

// Damage to a digit would leave good JSON for some other shape, so a checksum goes in front.
pub fn Kept.text(self) -> Text {
  body = json.encode(self)
  "{checksum_of(body)} {body}"
}

pub fn Kept.from_text(text: Str) -> Kept? {
  (checksum, some(body)) = text.cut(' ') else return none
  if checksum.to_int() != checksum_of(body) { return none }
  json.try_decode<Kept>(body)
}

fn checksum_of(body: Str) -> Int { crc.crc32(0, body) }

pub proof fn reads_back(kept: Kept) {
  claim if kept.text() returns text { identical(Kept.from_text(text), some(kept)) }
}

// Unless it's taken for damage, the drawing comes back with the same lines and ice, and a berg just
// as its stage would, or as it lay before a turn that isn't over.
pub proof fn comes_back_as_it_was(scene: Scene) {
  claim if Work.of(scene).scene() is some(back) { identical(back.sketch.value, scene.sketch.value) }

  claim if Work.of(scene).scene() returns opened {
    if scene.phase is :afloat(berg) and berg.turn is some(turn) {
      identical(opened, Scene.from_stage(Stage { ..berg.stage(), waterline: turn.from }))
    } else if scene.phase is :afloat(berg) {
      identical(opened, Scene.from_stage(berg.stage()))
    } else if scene.sketch.lines.all(line => could_be_drawn(line)) {
      opened is some(back) and back.phase is :drawing
    }
  }
}
