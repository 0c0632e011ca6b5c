// One builder's half of the bridge, and the rule for when its tower tips.
import json { Json }
import ./cards { Card }

pub const lowest_height = 1
pub const highest_height = 9

pub type Height = Int where lowest_height <= it <= highest_height

// A card is either built onto the bridge, or hung behind the tower as a counterweight.
pub type Use = build | hang

// A signal is what a play does with its builder's flag, and a flag is the height that then flies.
// To insist is to fly a height, and ask the other builder to go along with it. In a save from
// before flags could be chosen, every play follows its card.
pub type Signal = follow_card | fly(Height) | insist(Height) | lower
pub data Play { card: Card, use: Use, signal: Signal = :follow_card }
pub Use is Json
pub Signal is Json
pub Play is Json

// The same flag, insisted on or not. Only a height that's been chosen can be insisted on.
pub fn Signal.with_insistence(self, is_insistent: Bool) -> Signal {
  match self {
    :fly(height) | :insist(height) => if is_insistent { :insist(height) } else { :fly(height) }
    :follow_card | :lower => self
  }
}

// Where a half ends, and the sum of weight times distance on its tower.
pub data Tip { reach: Int, height: Int, load: Int }

// A girder's weight acts at its far end. Distances behind the tower are negative.
pub fn Tip.distance_of(self, play: Play) -> Int {
  match play.use {
    :build => @reach + play.card.length
    :hang => -play.card.length
  }
}

pub fn Tip.after(self, play: Play) -> Tip {
  load = @load + play.card.weight * @distance_of(play)
  match play.use {
    :build => Tip { reach: @reach + play.card.length, height: @height + play.card.rise, load }
    :hang => Tip { ..self, load }
  }
}

// Whether this tip is no further from `start` than so many plays into that gap could take it.
pub spec fn Tip.could_follow(self, start: Tip, plays: Int, gap: Int) -> Bool {
  start.reach <= @reach <= start.reach + gap
    and lowest_height <= @height <= highest_height
    and (@load - start.load).abs() <= 1000 * plays
}

// The height that a play from this tip would flag, or none if it lowers the flag.
pub fn Tip.flag_of(self, play: Play) -> Height? {
  match play.signal {
    :follow_card => (@height + play.card.rise).clamp(lowest_height, highest_height)
    :fly(height) | :insist(height) => height
    :lower => none
  }
}

// Whether this is the flag that the rules give for a play from that height.
pub spec fn is_flag_for(flag: Height?, play: Play, from: Int) -> Bool {
  match play.signal {
    :follow_card => flag is some(height) and height == max(1, min(9, from + play.card.rise))
    :fly(chosen) | :insist(chosen) => flag == chosen
    :lower => flag is none
  }
}

// A tower can go over either way: into the river, or back onto its bank.
pub fn exceeds(load: Int, limit: Int) -> Bool { load.abs() > limit }

// A play that's been made, with where its weight acts and the flag that it flew.
pub data Piece { play: Play, distance: Int, flag: Height? }

pub spec fn length_built(pieces: [Piece]) -> Int {
  pieces.sum(piece => if piece.play.use == :build { Int(piece.play.card.length) } else { 0 })
}

pub spec fn rise_built(pieces: [Piece]) -> Int {
  pieces.sum(piece => if piece.play.use == :build { Int(piece.play.card.rise) } else { 0 })
}

pub spec fn weight_times_distance(pieces: [Piece]) -> Int {
  pieces.sum(piece => piece.play.card.weight * piece.distance)
}

pub type Half {
  pub readonly bank: Height,
  pub readonly limit: Size,
  pub readonly pieces: List<Piece>,
  pub readonly tip: Tip,
}
  claim @tip.reach == length_built(@pieces)
  claim @tip.height == @bank + rise_built(@pieces)
  claim @tip.load == weight_times_distance(@pieces)
  claim 0 <= @tip.reach <= 4 * @pieces.size and @tip.load.abs() <= 16 * @pieces.size * @pieces.size
  claim every i in 0..@pieces.size {
    @pieces[i].distance == match @pieces[i].play.use {
      :build => length_built(@pieces[..i]) + @pieces[i].play.card.length
      :hang => -@pieces[i].play.card.length
    }
  }

pub fn Half.new(bank: Height, limit: Size) -> Half {
  Half { bank, limit, pieces: [], tip: Tip { reach: 0, height: bank, load: 0 } }
}

pub spec fn Half.plays(self) -> [Play] { @pieces.map(piece => piece.play) }

pub spec fn Half.is_in_bounds(self) -> Bool {
  0 <= @tip.reach <= 100 and 1 <= @tip.height <= 9 and @tip.load.abs() <= 9999 and @limit <= 9999
}

pub fn Half.add(edit self, play: Play) {
  claim @pieces.size == old @pieces.size + 1 and @pieces[..@pieces.size - 1] == old @pieces
  claim @pieces.last() is some(piece) and piece.play == play
  claim @is_tipped() == old @would_tip(play)
  claim is_flag_for(@flag(), play, old @tip.height)

  @pieces.push(Piece { play, distance: @tip.distance_of(play), flag: @tip.flag_of(play) })
  @tip = @tip.after(play)
}

pub fn Half.is_tipped(self) -> Bool {
  claim result == not (-@limit <= weight_times_distance(@pieces) <= @limit)

  exceeds(@tip.load, @limit)
}

pub fn Half.would_tip(self, play: Play) -> Bool { exceeds(@tip.after(play).load, @limit) }

// This is none before the builder's first play, and while their flag is lowered.
pub fn Half.flag(self) -> Height? { @pieces.last()?.flag }

// The height that the builder's last play insisted on, if it did.
pub fn Half.insistence(self) -> Height? {
  if @pieces.last()?.play.signal is some(:insist(height)) { height } else { none }
}

// Whether this play flies the height that the other builder has just insisted on.
pub fn Play.goes_along_with(self, other: Half) -> Bool {
  other.insistence() is some(height) and @signal == :fly(height)
}

// A play, with the half's tip before and after it.
pub data Stage { play: Play, from: Tip, to: Tip }

pub fn Half.stages(self) -> List<Stage> {
  var stages = List<Stage>(), from = Tip { reach: 0, height: @bank, load: 0 }
  for piece in @pieces {
    to = from.after(piece.play)
    stages.push(Stage { play: piece.play, from, to })
    from = to
  }

  stages
}
