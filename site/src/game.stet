// A whole game: the deal, the turns and the ending. The hands and the deck are private to this
// file, which gives each builder only what they could see from their seat.
import ./cards { Card, all_cards, copies_in_pack, shuffled_cards }
import ./crossings { Crossing }
import ./half {
  Half, Play, Signal, Tip, highest_height, is_flag_for, length_built, lowest_height, rise_built,
  weight_times_distance,
}
import ./join { Join }

const hand_size = 4

// The deck lasts for twelve turns, and then each builder has one more.
pub const turns_in_a_game = 14

pub type Side = you | partner

pub fn Side.other(self) -> Side {
  if self == :you { :partner } else { :you }
}

pub type Ending = tipped(Side) | graded(Join)

pub fn Ending.stars(self) -> Int {
  claim if self is :tipped(_) { result == 0 }
  claim if self is :graded(join) { result == join.grade().stars }

  if self is :graded(join) { join.grade().stars } else { 0 }
}

// Why a card can't be built. Any card can be hung.
pub type Misfit = too_long | too_high | too_low

pub fn misfit(card: Card, tip: Tip, gap: Int) -> Misfit? {
  if card.length > gap { return :too_long }
  if tip.height + card.rise > highest_height { return :too_high }
  if tip.height + card.rise < lowest_height { return :too_low }
  none
}

// Everything that one builder knows. `turns_left` counts both builders' turns.
pub data Seat { hand: List<Card>, own: Half, other: Half, gap: Int, turns_left: Int }

// What the planner relies on. The upper bounds are loose, since they only rule out an overflow.
pub spec fn Seat.is_in_bounds(self) -> Bool {
  0 <= @gap <= 100
    and 0 <= @turns_left <= 100
    and @hand.size <= 4
    and @own.is_in_bounds()
    and @other.is_in_bounds()
}

// A play that would tip the tower is allowed, since a builder may have no other.
pub fn Seat.allows(self, play: Play) -> Bool {
  spec fits = play.card.length <= @gap and 1 <= @own.tip.height + play.card.rise <= 9
  claim result == (@hand.has(play.card) and (fits or play.use == :hang))

  @hand.has(play.card) and (play.use == :hang or misfit(play.card, @own.tip, @gap) is none)
}

pub fn Seat.has_been_played(self, card: Card) -> Bool {
  @own.pieces.any(piece => piece.play.card == card)
    or @other.pieces.any(piece => piece.play.card == card)
}

// These are in the deck or in the other builder's hand.
pub fn Seat.unseen_cards(self) -> List<Card> {
  all_cards().filter(card => not @hand.has(card) and not @has_been_played(card))
}

data Builder { half: Half, hand: List<Card> }

// How many of this card the builder holds or has played.
spec fn Builder.copies_of(self, card: Card) -> Int {
  @hand.count_of(card) + @half.pieces.count(piece => piece.play.card == card)
}

fn Builder.play_and_draw(edit self, play: Play, drawn: Card?) {
  proved require @hand.count_of(play.card) == 1 and @half.is_in_bounds()
  claim every card: Card {
    @copies_of(card) == old @copies_of(card) + if drawn == card { 1 } else { 0 }
  }

  claim @hand.size == old @hand.size - if drawn is none { 1 } else { 0 }
  claim every card in old @hand { card == play.card or @hand.has(card) }
  claim never panics

  @half.add(play)
  proof size_without(@hand, play.card)
  @hand.retain(card => card != play.card)
  if drawn is some(card) { @hand.push(card) }
}

proof fn size_without(cards: [Card], removed: Card) {
  claim cards.filter(card => card != removed).size == cards.size - cards.count_of(removed)

  if cards.size > 0 { size_without(cards[..cards.size - 1], removed) }
}

pub type Game { pub readonly crossing: Crossing, you: Builder, partner: Builder, deck: List<Card> }
  // The halves never overlap.
  claim @you.half.tip.reach + @partner.half.tip.reach <= @crossing.span
  // Each tower has its own side's bank and limit, from first to last.
  claim @you.half.bank == @crossing.your_bank and @you.half.limit == @crossing.your_limit
  claim @partner.half.bank == @crossing.far_bank and @partner.half.limit == @crossing.far_limit
  // You go first, and then it's turn about, for seven turns each at most.
  claim 0 <= @you.half.pieces.size - @partner.half.pieces.size <= 1
  claim @you.half.pieces.size <= 7
  // Each card of the pack is in just one place, and there are no other cards.
  claim every card: Card {
    @you.copies_of(card) + @partner.copies_of(card) + @deck.count_of(card) == copies_in_pack(card)
  }
  // Each builder draws after their first six plays, and so holds four cards for all seven.
  claim @deck.size == max(0, 12 - @you.half.pieces.size - @partner.half.pieces.size)
  claim @you.hand.size == if @you.half.pieces.size < 7 { 4 } else { 3 }
  claim @partner.hand.size == if @partner.half.pieces.size < 7 { 4 } else { 3 }
  // Neither half ever ends in the river, or above its tower.
  claim 1 <= @you.half.tip.height <= 9 and 1 <= @partner.half.tip.height <= 9

pub fn Game.new(crossing: Crossing, deal_number: Int) -> Game {
  claim result.crossing == crossing and result.turns_taken() == 0 and result.to_play() == :you

  cards = shuffled_cards(deal_number)
  Game {
    crossing,
    you: Builder { half: Half(crossing.your_bank, crossing.your_limit), hand: cards[..hand_size] },
    partner: Builder {
      half: Half(crossing.far_bank, crossing.far_limit),
      hand: cards[hand_size..2 * hand_size],
    },
    deck: cards[2 * hand_size..],
  }
}

pub fn Game.half(self, side: Side) -> read Half {
  if side == :you { @you.half } else { @partner.half }
}

fn Game.hand(self, side: Side) -> [Card] {
  if side == :you { @you.hand } else { @partner.hand }
}

pub fn Game.cards_held(self, side: Side) -> Int { @hand(side).size }

pub fn Game.cards_in_deck(self) -> Int { @deck.size }

pub fn Game.turns_taken(self) -> Int { @you.half.pieces.size + @partner.half.pieces.size }

// The gap and the step are worked out from the girders that have been built, and nothing else.
pub fn Game.join(self) -> Join {
  spec yours = @half(:you).pieces
  spec theirs = @half(:partner).pieces
  spec your_height = @crossing.your_bank + rise_built(yours)
  spec their_height = @crossing.far_bank + rise_built(theirs)
  claim result.gap >= 0
    and length_built(yours) + result.gap + length_built(theirs) == @crossing.span
  claim result.step == max(your_height, their_height) - min(your_height, their_height)

  (near, far) = (@you.half.tip, @partner.half.tip)
  Join { gap: @crossing.span - near.reach - far.reach, step: (near.height - far.height).abs() }
}

pub fn Game.seat(self, side: Side) -> Seat {
  claim if side == :partner { result.hand == @partner.hand } else { result.hand == @you.hand }
  claim result.own == @half(side) and result.other == @half(side.other())
  claim result.gap == @join().gap and result.is_in_bounds()
  claim result.own.pieces.size + result.other.pieces.size + result.turns_left == 14
  claim result.own.limit == if side == :you { @crossing.your_limit } else { @crossing.far_limit }
  claim result.other.limit == if side == :you { @crossing.far_limit } else { @crossing.your_limit }

  Seat {
    hand: @hand(side),
    own: @half(side),
    other: @half(side.other()),
    gap: @join().gap,
    turns_left: turns_in_a_game - @turns_taken(),
  }
}

// This is the only seat that the page may ask for, as app.stet claims.
pub fn Game.your_seat(self) -> Seat { @seat(:you) }

// Wren's cards are turned face up when the game is over, and not before.
pub fn Game.revealed_cards(self) -> [Card] {
  claim if @ending() is none { result.is_empty() } else { result == @seat(:partner).hand }

  if @ending() is none { [] } else { @hand(:partner) }
}

// Neither Wren's hand nor the order of the deck makes any difference to what the page is told.
pub proof fn your_view_gives_nothing_away(one: Game, another: Game) {
  require one.crossing == another.crossing and one.you == another.you
  require one.partner.half == another.partner.half
  claim one.your_seat() == another.your_seat() and one.join() == another.join()
  claim one.to_play() == another.to_play() and one.ending() == another.ending()
  claim one.turns_taken() == another.turns_taken()
    and one.cards_in_deck() == another.cards_in_deck()
  claim every side: Side {
    one.half(side) == another.half(side) and one.cards_held(side) == another.cards_held(side)
  }
}

spec fn is_overloaded(half: Half) -> Bool { weight_times_distance(half.pieces).abs() > half.limit }

// This is none while the game goes on.
pub fn Game.ending(self) -> Ending? {
  spec has_fallen = any side: Side { is_overloaded(@half(side)) }
  spec has_run_out = every side: Side { @half(side).pieces.size == 7 }
  claim (result is some(:tipped(_))) == has_fallen
  claim if result is some(:tipped(side)) { is_overloaded(@half(side)) }
  claim (result is some(:graded(_))) == (not has_fallen and (@join().gap == 0 or has_run_out))
  claim if result is some(:graded(join)) { join == @join() }

  if @you.half.is_tipped() { return :tipped(:you) }
  if @partner.half.is_tipped() { return :tipped(:partner) }
  if @join().gap == 0 or @turns_taken() >= turns_in_a_game { return :graded(@join()) }
  none
}

// This is none once the game has ended.
pub fn Game.to_play(self) -> Side? {
  claim (result is none) == (@ending() is not none)
  claim if result is some(side) {
    (side == :you) == (@half(:you).pieces.size == @half(:partner).pieces.size)
  }

  claim if result is some(side) { @seat(side).hand.size == 4 and @seat(side).turns_left > 0 }

  if @ending() is not none { return none }
  if @turns_taken() % 2 == 0 { :you } else { :partner }
}

// Plays a card and draws another. Returns false if that side can't make the play now.
pub fn Game.play(edit self, side: Side, play: Play) -> Bool {
  claim result == (old @to_play() == side and old @seat(side).allows(play))
  claim if not result { identical(self, old self) }
  claim if result { @half(side).tip == old @half(side).tip.after(play) }
  claim if result { @half(side).plays() == old @half(side).plays() + [play] }
  claim if result {
    is_flag_for(@half(side).flag(), play, old @half(side).tip.height)
  }

  claim (old @half(side).pieces).is_prefix_of(@half(side).pieces)
  claim if result {
    @turns_taken() == old @turns_taken() + 1 and @to_play() != side
  }

  claim every card in old @hand(side) { card == play.card or @hand(side).has(card) }
  claim @crossing == old @crossing
  claim @half(side.other()) == old @half(side.other())
  claim @hand(side.other()) == old @hand(side.other())
  claim never panics

  if @to_play() != side or not @seat(side).allows(play) { return false }
  drawn = @deck.pop()
  edit builder = if side == :you { @you } else { @partner }
  builder.play_and_draw(play, drawn)
  true
}

// The game once whoever's turn it is has made this play, or none if they can't make it.
pub fn Game.after(self, play: Play) -> Game? {
  claim (result is not none) == (@to_play() is some(side) and @seat(side).allows(play))
  claim if result is some(next) and @to_play() is some(side) {
    next.half(side).plays() == @half(side).plays() + [play]
      and next.half(side.other()) == @half(side.other())
  }

  side = try @to_play()
  var next = copy self
  if next.play(side, play) { next } else { none }
}

// Whether two games have the same cards in the same places, whatever their flags have been.
spec fn are_alike_but_for_flags(one: Game, another: Game) -> Bool {
  one.crossing == another.crossing and one.deck == another.deck and every side: Side {
    one.hand(side) == another.hand(side)
      and one.half(side).tip == another.half(side).tip
      and one.half(side).pieces.size == another.half(side).pieces.size
  }
}

// A flag never changes a load, what may be played, or a grade. The two games are still alike after
// the play, so the same goes for every later turn.
pub proof fn a_flag_changes_nothing_else(one: Game, another: Game, play: Play, signal: Signal) {
  require are_alike_but_for_flags(one, another)

  spec reflagged = Play { ..play, signal }
  claim one.ending() == another.ending() and one.to_play() == another.to_play()
  claim (one.after(play) is none) == (another.after(reflagged) is none)
  claim if one.after(play) is some(next) and another.after(reflagged) is some(other_next) {
    are_alike_but_for_flags(next, other_next)
  }
}
