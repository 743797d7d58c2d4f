// One table: who is at it, and what each of them is told.
part room_proofs

import codec
import random
import sha256
import unicode
import ./command { TableCommand, View }
import ./draw
import ./game { Event, Game, Move, TurnLimit }
import ./narration
import ./page { Page }
import ./puzzle
import ./refusal { refuse }

const min_players = 3
const max_players = 6
const no_match: Str = "No match is on."

// Stands for one connection, and is never used for another.
pub type ClientId = distinct Int

// Lines for one client, without the last line break.
pub data Message { to: ClientId, text: Text }

// The key is a secret, with which the member can come back on another connection.
type Member { name: Text, key: Text, client: ClientId? }

pub type Room {
  code: Text,
  host: Member,
  players: List<Member> = [],
  page: Frozen<Page>? = none,  // for the next match
  game: Game? = none,          // while a match is on
}
  claim @players.size <= 6

  // The page is left alone between being supplied and being dealt.
  claim every method except [run, supply, start] { identical(@page, old @page) }

  // Every hand belongs to a seat, and a match has at least three.
  claim if @game is some(current) { 3 <= current.puzzle.players == @players.size }

  // Each seat keeps its key during a match, so whoever comes back has the same strips.
  claim every method {
    if old @game is not none and @game is not none {
      @players.size == (old @players).size
        and every seat, player in @players { player.key == (old @players)[seat].key }
    }
  }

  // A seat is only kept empty during a match, so no strips are ever dealt to nobody.
  claim if @game is none {
    every player in @players { player.client is not none }
  }

pub fn open(code: Str, client: ClientId, name: Str, edit mail: List<Message>) -> Room {
  room = Room { code, host: Member(name, client) }
  room.host.tell("You are hosting table {code}. Players type `join {code} NAME`.", edit mail)
  room.host.tell("Type `page` to supply the text.", edit mail)
  room.host.tell_key(code, edit mail)
  room
}

fn Member.new(name: Str, client: ClientId) -> Member {
  Member { name, key: codec.hex(Random.bytes(16)), client }
}

fn Member.has_key(self, key: Str) -> Bool {
  claim result == (@key == key)

  sha256.constant_time_eq(@key, key)
}

fn Member.tell_key(self, code: Str, edit mail: List<Message>) {
  @tell("If you're cut off, come back with `rejoin {code} {@key}`.", edit mail)
}

fn Member.tell(self, text: Str, edit mail: List<Message>) {
  if @client is some(to) { mail.push(Message { to, text }) }
}

fn Member.label(self) -> Text {
  if @client is none { "{@name} (away)" } else { @name }
}

fn Room.members(self) -> List<Member> { [@host] + @players }

// Returns a player's place in the order of turns, or none for the host.
fn Room.seat_of(self, client: ClientId) -> Int? {
  @players.find_where(player => player.client == client)
}

fn Room.member(self, client: ClientId) -> Member {
  @members().first_where(member => member.client == client) else panic("the client is at the table")
}

pub fn Room.clients(self) -> List<ClientId> { @members().filter_map(member => member.client) }

pub fn Room.is_empty(self) -> Bool { @members().all(member => member.client is none) }

pub fn Room.is_in_match(self) -> Bool { @game is not none }

// True if a player is here, but the match can't go on without one who isn't.
spec fn Room.is_held_up(self) -> Bool {
  current = @game else return false
  if current.puzzle.ending() is not none { return false }
  (any player in @players { player.client is not none }) and not any seat, player in @players {
    player.client is not none and current.is_waiting_for(seat)
  }
}

// True if a match is on, and only more votes could change its joins or its tape, or end it.
spec fn Room.needs_votes(self) -> Bool {
  @game is some(current) and current.puzzle.ending() is none and not current.has_enough_yeses()
}

// True if every player who is here is a voter on any open proposal, and its yeses are too few.
spec fn Room.is_counted(self) -> Bool {
  current = @game else return true
  ballot = current.ballot else return true
  current.puzzle.ending() is not none
    or (not current.has_enough_yeses() and every seat, player in @players {
      player.client is none or ballot.votes.get(seat) != :not_a_voter
    })
}

spec fn Room.has_same_puzzle(self, other: Room) -> Bool {
  @game is some(ours) and other.game is some(theirs) and identical(ours.puzzle, theirs.puzzle)
}

fn Room.announce(self, text: Str, edit mail: List<Message>) {
  for member in @members() { member.tell(text, edit mail) }
}

// Tells each member their own version of something. The viewer is a seat, or none for the host.
fn Room.tell_each(self, text_for: fn(Int?) -> Text, edit mail: List<Message>) {
  @host.tell(text_for(none), edit mail)
  for seat, player in @players { player.tell(text_for(seat), edit mail) }
}

fn Room.names(self) -> List<Text> { @players.map(player => player.name) }

fn Room.roster(self) -> Text {
  names = @players.map(player => player.label()).join(", ")
  "Host: {@host.label()}. Players: {if @players.is_empty() { "none yet" } else { names }}."
}

pub fn Room.join(edit self, client: ClientId, name: Str, edit mail: List<Message>) {
  @check_between_matches()
  if @players.size >= max_players { fail refuse("That table already has {max_players} players.") }
  if @members().any(member => unicode.name_key(member.name) == unicode.name_key(name)) {
    fail refuse("Someone at that table has that name.")
  }

  @announce("* {name} joins.", edit mail)
  player = Member(name, client)
  @players.push(player)
  player.tell("You are at table {@code}. {@roster()}", edit mail)
  player.tell_key(@code, edit mail)
}

pub fn Room.has_key(self, key: Str) -> Bool { @members().any(member => member.has_key(key)) }

// Gives the key's place to a new connection. Returns the old one, if it hadn't ended yet.
pub fn Room.rejoin(edit self, client: ClientId, key: Str, edit mail: List<Message>) -> ClientId? {
  require @has_key(key)
  claim not @is_held_up()
  claim Game.skip_turn never called

  // Coming back makes a player a voter, and never carries a proposal.
  claim @is_counted()
  claim if (old self).needs_votes() { @has_same_puzzle(old self) }

  // It takes a seat's own key to get that seat, or to be shown its strips.
  claim every player in @players { (old @players).has(player) or player.key == key }
  claim before Room.board(_, viewer) {
    if viewer is some(seat) {
      (old @players).get(seat) is some(player) and player.key == key
    }
  }

  seat = @players.find_where(player => player.has_key(key))
  edit member = if seat is some(at) { @players[at] } else { @host }
  replaced = replace(edit member.client, client)
  @announce("* {@member(client).name} is back.", edit mail)
  if @is_in_match() {
    mail.push(Message { to: client, text: @board(seat) })
    @report(none, edit mail)
  }

  replaced
}

// During a match, a player's seat and strips are kept for them.
pub fn Room.leave(edit self, client: ClientId, edit mail: List<Message>) {
  claim not @is_held_up()
  claim Game.skip_turn never called

  // Leaving never carries a proposal.
  claim @is_counted()
  claim if (old self).needs_votes() { @has_same_puzzle(old self) }

  // Everyone else who is here stays.
  claim every player in old @players {
    player.client is none or player.client == client or @players.has(player)
  }

  name = @member(client).name
  match @seat_of(client) {
    none => @host.client = none
    some(seat) if not @is_in_match() => _ = @players.remove(seat)
    some(seat) => @players[seat].client = none
  }

  @announce("* {name} has left.", edit mail)
  if @is_in_match() { @report(none, edit mail) }
}

pub fn Room.run(edit self, client: ClientId, request: TableCommand, edit mail: List<Message>) {
  // A move is only made as it was sent, and from the sender's own seat.
  claim before Game.play(_, seat, move) {
    request == :play(move) and (old @players).get(seat) is some(player) and player.client == client
  }

  // Only the host can skip someone else's turn.
  claim before Game.skip_turn(_) {
    request == :play(:pass) or (request is :skip and (old @host).client == client)
  }

  // `look` and `layout` are only answered from the sender's own seat.
  claim before Room.look(_, viewer, _) {
    if viewer is some(seat) {
      (old @players).get(seat) is some(player) and player.client == client
    }
  }

  claim if request is :supply(supplied) {
    fails or (@page is some(kept) and identical(kept.value, supplied))
  } else {
    request is :start(_) or identical(@page, old @page)
  }

  claim if succeeds and not (old self).is_held_up() { not @is_held_up() }
  claim if succeeds and (old self).is_counted() { @is_counted() }

  member = @member(client)
  match request {
    :who => member.tell(@roster(), edit mail)
    :say(text) => @announce("<{member.name}> {text}", edit mail)
    :supply(supplied) => @supply(client, supplied, edit mail)
    :start(turn_limit) => @start(client, turn_limit, edit mail)
    :look(view) => member.tell(@look(@seat_of(client), view), edit mail)
    :skip => @skip(client, edit mail)
    :play(move) => @play(client, move, edit mail)
  }
}

pub fn Room.check_is_host(self, client: ClientId) {
  if @host.client != client { fail refuse("Only the host can do that.") }
}

fn Room.check_between_matches(self) {
  if @is_in_match() { fail refuse("That table is in the middle of a match.") }
}

fn Room.supply(edit self, client: ClientId, supplied: Page, edit mail: List<Message>) {
  claim succeeds == (@host.client == client and @game is none)
  claim if succeeds { @page is some(kept) and identical(kept.value, supplied) }

  @check_is_host(client)
  @check_between_matches()
  @page = Frozen.of(supplied)
  size = "{supplied.rows.size.with_noun("row", "rows")}, {supplied.columns} wide"
  @announce("* {@host.name} has supplied a page ({size}).", edit mail)
}

fn Room.start(edit self, client: ClientId, turn_limit: TurnLimit?, edit mail: List<Message>) {
  // What's dealt is the page that was last supplied, with the limit that was asked for.
  claim if succeeds {
    old @page is some(supplied)
      and @game is some(current)
      and identical(current.puzzle.sheet, supplied.value)
      and (current.turn_limit, current.turns_taken) == (turn_limit, 0)
  }

  // Each match is shuffled by 64 random bits that were drawn for it.
  claim before puzzle.deal(_, _, shuffler) {
    last Random.bytes returned seed
      and seed.size == 8
      and identical(shuffler, random.new(seed.load_le64(0)))
  }

  @check_is_host(client)
  @check_between_matches()
  sheet = @page.take() else fail refuse("Supply a page first, with `page`.")
  if @players.size < min_players { fail refuse("A match needs at least {min_players} players.") }
  if sheet.columns < @players.size { fail refuse("The page is too narrow for a strip each.") }

  var rng = random.new(Random.bytes(8).load_le64(0))
  @game = Game(puzzle.deal(sheet.value, @players.size, edit rng), turn_limit)
  @announce("* The page is shredded and dealt. Tape it back together! `help` says how.", edit mail)
  @tell_each(viewer => @board(viewer), edit mail)
}

fn Room.board(self, viewer: Int?) -> Text {
  current = @game else panic("a match is on")
  var text = "{draw.board(current.puzzle, viewer, @names())}\n"
  text.add("{narration.layout_line(current)}\n{narration.progress(current)}\n")
  if narration.reminder(current) is some(line) { text.add("{line}\n") }
  text + narration.prompt(current, @names(), viewer)
}

fn Room.look(self, viewer: Int?, view: View) -> Text {
  current = @game else fail refuse(no_match)
  match view {
    :board => @board(viewer)
    :layout => draw.edge_to_edge(current.puzzle, viewer, current.puzzle.layout)
    :strips(strips) => {
      current.check_can_line_up(strips)
      draw.edge_to_edge(current.puzzle, viewer, strips)
    }
  }
}

fn Room.skip(edit self, client: ClientId, edit mail: List<Message>) {
  @check_is_host(client)
  edit current = @game else fail refuse(no_match)
  event = current.skip_turn()
  @announce("* {@host.name} hurries the table along.", edit mail)
  @report(event, edit mail)
}

fn Room.play(edit self, client: ClientId, move: Move, edit mail: List<Message>) {
  seat = @seat_of(client) else fail refuse("The host knows the page, and so only watches.")
  edit current = @game else fail refuse(no_match)

  // allow(slow-guard): there are at most 24 strips.
  event = current.play(seat, move)
  @report(event, edit mail)
}

// Tells the table about a move, if there was one, and then moves the match on as far as it can go.
fn Room.report(edit self, event: Event?, edit mail: List<Message>) {
  claim not @is_held_up()
  claim if @game is some(going) { going.puzzle.ending() is none }
  claim @is_counted()
  claim if (old self).needs_votes() { @has_same_puzzle(old self) }

  // It seats nobody, and unseats nobody who is here.
  claim every player in @players { (old @players).has(player) }
  claim every player in old @players { player.client is none or @players.has(player) }

  var next = event else @advance(), needs_prompt = false
  while next is some(latest) {
    @narrate(latest, edit mail)
    needs_prompt = needs_prompt or not narration.is_aside(latest)
    next = @advance()
  }

  current = @game else panic("a match is on")
  if narration.finale(current) is some(text) { return @end_match(text, edit mail) }
  if needs_prompt {
    @tell_each(viewer => narration.prompt(current, @names(), viewer), edit mail)
  }
}

fn Room.advance(edit self) -> Event? {
  // Those who count as being here are the connected players.
  claim before Game.advance(_, present) {
    present.size == (old @players).size
      and every seat, player in old @players { present[seat] == (player.client is not none) }
  }

  claim result is not none or not @is_held_up()
  claim @is_counted()
  claim if (old self).needs_votes() { @needs_votes() and @has_same_puzzle(old self) }

  edit current = @game else panic("a match is on")
  current.advance(@players.map(player => player.client is not none))
}

fn Room.narrate(self, event: Event, edit mail: List<Message>) {
  current = @game else panic("a match is on")
  @tell_each(viewer => narration.describe(event, current, @names(), viewer), edit mail)
}

fn Room.end_match(edit self, finale: Str, edit mail: List<Message>) {
  @announce(finale, edit mail)
  @announce("* To play again, the host supplies another page.", edit mail)
  @game = none
  @players.retain(player => player.client is not none)
}
