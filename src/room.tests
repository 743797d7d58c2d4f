import clock { FakeRandom }
import ./refusal { Refusal }
import ./samples { page_of, secret_page }

const strip_count = 6  // of `secret_page`

// The players are clients 0, 1 and so on, by seat.
const host_client = ClientId(9)

fn gathered(players: Int) -> Room {
  var mail = List<Message>()
  var room = open("code", host_client, "hal", edit mail)
  for seat in 0..players { room.join(ClientId(seat), "p{seat}", edit mail) }
  room
}

fn started(players: Int) -> Room {
  var room = gathered(players)
  room.deal(secret_page)
  room
}

type Step = send(ClientId, TableCommand) | leave(seat: Int) | rejoin(seat: Int)

// Takes a step, and returns the mail that it causes. As in the server, a refusal drops the draft.
fn Room.apply(edit self, step: Step) -> List<Message> {
  var draft = copy self, mail = List<Message>()
  match step {
    :send(client, request) => draft.run(client, request, edit mail)
    :leave(seat) => draft.leave(ClientId(seat), edit mail)
    :rejoin(seat) => _ = draft.rejoin(ClientId(seat), @players[seat].key, edit mail)
  }

  self = draft
  mail
}

// Runs a command, and returns the mail that it causes. There's no draft, so a test can see whether
// a refusal changed anything.
fn Room.send(edit self, client: ClientId, request: TableCommand) -> List<Message> {
  var mail = List<Message>()
  @run(client, request, edit mail)
  mail
}

// Runs a typed line, and returns the mail that it causes.
fn Room.enter(edit self, client: ClientId, line: Str) -> List<Message> {
  some(:at_table(request)) = command.parse(line) else panic("not for a table: {line}")
  @send(client, request)
}

fn Room.current(self) -> Game { @game else panic("a match is on") }

fn Room.deal(edit self, text: Str) {
  _ = @send(host_client, :supply(page_of(text)))
  _ = @send(host_client, :start(none))
}

// Everyone who is here agrees to give up.
fn Room.give_up(edit self) {
  proposer = @players[@current().turn].client else panic("it's never an absent player's turn")
  _ = @send(proposer, :play(:propose(:resign)))
  for client in @players.filter_map(player => player.client) {
    if @is_in_match() { _ = @send(client, :play(:vote(true, :resign))) }
  }
}

// Some of these are out of range, most come out of turn, and a few votes are for something else.
fn random_command(current: Game, edit rng: random.Rng) -> TableCommand {
  strip = rng.below(strip_count + 1)
  other = rng.below(strip_count)
  row = rng.below(3)
  match rng.below(48) {
    0 => :skip
    1 => :play(:propose(:resign))
    2 => :play(:pass)
    3 => :look(:board)
    4 => :look(:layout)
    5..=6 => :look(:strips([strip, other]))
    7..=14 => :play(:read_out(strip, row))
    15..=20 => :play(:ask(strip, row))
    21..=24 => :play(:offer(strip, row))
    25..=30 => :play(:propose(:tape(strip, other)))
    31 => :play(:vote(true, :tape(strip, other)))
    32..=35 => :play(:lay(rng.sample(current.puzzle.layout, rng.between(1, 3)) + [strip]))
    36 => :play(:propose(:submit))
    37..=39 => :play(:undo)
    else => :play(:vote(rng.chance(0.6), current.ballot?.motion))
  }
}

fn secret_at(dealt: puzzle.Puzzle, strip: Int, row: Int) -> Text {
  (dealt.row_seen_by(dealt.holder(strip), strip, row) else panic("it's their strip")).join("")
}

test "whatever anyone does, nobody is told a hidden row, and the match never stalls" (seed: Int) {
  var rng = random.new(seed)
  players = rng.between(3, 6)
  var room = started(players), spoken = Set<(Int, Int)>()
  dealt = (room.game else panic("it has started")).puzzle
  for _ in 0..300 {
    seat = rng.below(players)
    step: Step = if room.players[seat].client is none {
      :rejoin(seat)
    } else if rng.chance(0.05) {
      :leave(seat)
    } else {
      request = random_command(room.current(), edit rng)
      :send(if request is :skip { host_client } else { ClientId(seat) }, request)
    }

    mail = room.apply(step) catch Refusal(_) { continue }
    if step is :send(_, :play(:read_out(strip, row) | :offer(strip, some(row)))) {
      spoken.add((strip, row))
    }

    current = room.game else return
    for strip in 0..strip_count {
      for row in 0..2 {
        if current.puzzle.is_taped(strip) or spoken.has((strip, row)) { continue }
        told = mail.filter(message => message.text.contains(secret_at(dealt, strip, row)))
        expect told.all(message => message.to == ClientId(dealt.holder(strip)))
      }
    }

    order = current.puzzle.layout
    expect order.sorted() == List.filled_by(strip_count, strip => strip)
    expect current.puzzle.pieces().all(piece => draw.letters(order).contains(draw.letters(piece)))

    here = List.filled_by(players, at => at).filter(at => room.players[at].client is not none)
    expect here.is_empty() or match current.ballot {
      some(ballot) => here.any(at => ballot.votes[at] is :undecided)
      none => here.has(current.turn)
    }
  }
}

test "no match gives away the order of another, at its own table or the next" {
  var orders = Set<List<Text>>()
  for _ in 0..4 {
    var room = started(3)
    for _ in 0..5 {
      room.give_up()
      room.deal("abcdefghijkl")
      dealt = room.current().puzzle
      orders.add(List.filled_by(12, strip => secret_at(dealt, strip, 0)))
    }
  }

  expect orders.size == 20
}

test "a player who is still away when a match ends isn't dealt into the next" {
  var room = started(4)
  key = copy room.players[1].key
  _ = room.apply(:leave(1))
  expect room.has_key(key)
  room.give_up()
  expect room.roster() == "Host: hal. Players: p0, p2, p3." and not room.has_key(key)

  _ = room.send(host_client, :supply(page_of(secret_page)))
  dealt = room.send(host_client, :start(none))
  for character in secret_page.replace("\n", "").chars {
    expect dealt.count(message => message.text.contains("{character}")) == 1
  }
}

test "a player who never came back doesn't count toward the next match's three" {
  var room = started(3)
  _ = room.apply(:leave(0))
  room.give_up()
  expect room.deal(secret_page) fails Refusal { reason: "A match needs at least 3 players." }
}

// Every way to follow `start` with up to three of these words.
fn lines_from(start: Str, words: [Text]) -> List<Text> {
  var lines: List<Text> = [start], longest = lines
  for _ in 0..3 {
    longest = longest.flat_map(line => words.map(word => "{line} {word}"))
    lines.extend(longest)
  }

  lines
}

test "a vote counts just if it names the open proposal, or else is told how to" {
  var room = started(6)
  (proposal, name) =
    each(("tape A B", "A B"), ("tape B A", "B A"), ("resign", "resign"), ("submit", "submit 1"))
  _ = room.enter(ClientId(0), proposal)
  vote = each("yes", "no", "YES")
  words: List<Text> = ["a", "A", "b", "B", "C", "Z", "1", "2", "tape", "resign", "Resign", "submit"]
  for line in lines_from(vote, words) {
    is_meant = line.equals_no_case_ascii("{vote} {name}")
    var draft = copy room
    mail = draft.enter(ClientId(1), line) catch Refusal(refused) {
      expect not is_meant
      expect refused.reason.contains("`yes {name}` or `no {name}`")
      continue
    }

    expect is_meant
    expect mail[0].text == "* p1 votes {vote.lower_ascii()}."
  }
}

test "an offer reads out just the row that it names, and only if that's the one asked about" {
  var room = started(3)
  row = each(1, 2)
  _ = room.enter(ClientId(0), "read A {row}")
  _ = room.enter(ClientId(1), "ask A {row}")
  named = each("", "-1", "0", "1", "2", "3", "x", "99999999999999999999")
  if named != "{row}" {
    expect room.enter(ClientId(2), "offer E {named}") fails Refusal { reason }
      and reason.contains("`offer STRIP {row}`")
    expect room.current().puzzle.read_aloud == Set.of([(0, row - 1)])
  }

  // A refusal doesn't use up the player's answer.
  _ = room.enter(ClientId(2), "offer F {row}")
  expect room.current().puzzle.read_aloud == Set.of([(0, row - 1), (5, row - 1)])
}

// A plain count of one proposal's votes, by seat, to compare the table with.
type Tally { here: Set<Int>, voters: Set<Int>, votes: Map<Int, Bool> }
type Standing = open | carried | dropped

fn Tally.standing(self) -> Standing {
  yeses = @votes.count((_, is_in_favor) => is_in_favor)
  yet_to_vote = @here.count(seat => not @votes.has(seat))
  if 2 * yeses > @voters.size { return :carried }
  if 2 * (yeses + yet_to_vote) <= @voters.size { :dropped } else { :open }
}

// What has come of a match's first proposal. One that's carried tapes, costs tape or ends the
// match.
fn Room.standing(self) -> Standing {
  current = @game else return :carried
  if current.puzzle.is_taped(0) or not current.wrong_joins.is_empty() { return :carried }
  expect current.turns_taken == if current.ballot is none { 1 } else { 0 }
  if current.ballot is none { :dropped } else { :open }
}

test "a proposal is decided by its voters' votes, and never carried by their coming or going" (
  seed: Int,
) {
  (proposal, name) = each(("tape A B", "A B"), ("resign", "resign"), ("submit", "submit 1"))
  var rng = random.new(seed)
  for players in 3..=6 {
    var room = started(players), here = Set.of([0])
    for seat in 1..players {
      if rng.chance(0.3) { _ = room.apply(:leave(seat)) } else { here.add(seat) }
    }

    _ = room.enter(ClientId(0), proposal)
    var tally = Tally { here, voters: here, votes: Map.of_pairs([(0, true)]) }
    loop {
      expect room.standing() == tally.standing()
      if tally.standing() is not :open { break }
      seat = rng.below(players)
      if not tally.here.has(seat) or rng.chance(0.1) {
        _ = room.apply(:rejoin(seat))
        tally.here.add(seat)
        tally.voters.add(seat)
        expect room.standing() is not :carried
      } else if rng.chance(0.5) {
        _ = room.apply(:leave(seat))
        tally.here.swap_remove(seat)
        expect room.standing() is not :carried
      } else {
        is_in_favor = rng.chance(0.6)
        _ = room.enter(ClientId(seat), "{if is_in_favor { "yes" } else { "no" }} {name}")
        tally.votes[seat] = is_in_favor
      }
    }
  }
}

// One match is played in two worlds, which differ only in what's hidden from the viewer. `heard`
// has each message to the viewer, and everyone's refusals.
type World { room: Room, viewer: ClientId, heard: List<Text> = [] }

fn World.new(
  text: Str,
  shuffle: u64,
  players: Int,
  viewer: ClientId,
  limit: TurnLimit? = none,
) -> World {
  var world = World { room: gathered(players), viewer }
  world.apply(:send(host_client, :supply(page_of(text))))
  with Random = FakeRandom { seed: shuffle } { world.apply(:send(host_client, :start(limit))) }
  world
}

fn World.apply(edit self, step: Step) {
  mail = @room.apply(step) catch Refusal(refused) { return @heard.push("! {refused.reason}") }
  for message in mail {
    if message.to == @viewer { @heard.push(message.text) }
  }
}

// Returns the strips of secret_page, from left to right.
fn true_order(dealt: puzzle.Puzzle) -> List<Int> {
  List.filled_by(strip_count, strip => strip).sorted_by(strip => secret_at(dealt, strip, 0))
}

// Favors the player whose turn it is, and correct joins, so that matches get somewhere.
fn random_step(room: Room, edit rng: random.Rng) -> Step {
  current = room.current()
  seat = if rng.chance(0.3) { current.turn } else { rng.below(room.players.size) }
  if room.players[seat].client is none { return :rejoin(seat) }
  match rng.below(20) {
    0 => :leave(seat)
    1..=2 => :send(host_client, random_command(current, edit rng))
    3 => {
      (order, place) = (true_order(current.puzzle), rng.below(strip_count - 1))
      :send(ClientId(seat), :play(:propose(:tape(order[place], order[place + 1]))))
    }
    else => :send(ClientId(seat), random_command(current, edit rng))
  }
}

// Makes up a page and a shuffle that fit all that the viewer knows: the rows that they may see,
// and which joins were right and wrong. Its hidden rows may be blank, wide or identical.
fn disguise(known: Game, viewer: Int?, edit rng: random.Rng) -> (Text, u64) {
  dealt = known.puzzle
  stand_ins: List<Text> = [" ", "x", "字", "α", "η"]
  loop {
    shuffle = rng.next()
    order =
      true_order(World(secret_page, shuffle, dealt.players, host_client).room.current().puzzle)
    keeps_joins = every place, strip in order {
      dealt.right_of[strip] is none or dealt.right_of[strip] == order.get(place + 1)
    }

    if not keeps_joins { continue }

    palette = rng.sample(stand_ins, rng.between(1, 3))
    texts = List.filled_by(strip_count, strip => List.filled_by(2, row => {
      dealt.row_seen_by(viewer, strip, row)?.join("") else palette[rng.below(palette.size)]
    }))

    is_still_wrong = known.wrong_joins.all(((left, right)) => every place in 1..strip_count {
      texts[order[place - 1]] != texts[left] or texts[order[place]] != texts[right]
    })

    // The page's size is announced, so blanks mustn't make it smaller.
    rows = List.filled_by(2, row => order.map(strip => texts[strip][row]).join(""))
    is_same_size = rows.all(row => not row.is_blank()) and rows.any(row => not row.ends_with(" "))
    if is_still_wrong and is_same_size { return (rows.join("\n"), shuffle) }
  }
}

test "nothing that anyone is told depends on hidden rows, or on the strips' true order" (
  seed: Int,
) {
  var rng = random.new(seed)
  players = rng.between(3, 6)
  viewer: Int? = if each(true, false) { none } else { rng.below(players) }
  client = if viewer is some(seat) { ClientId(seat) } else { host_client }

  limit = TurnLimit.of(rng.between(-20, 20))
  var real = World(secret_page, rng.next(), players, client, limit), steps = List<Step>()
  for _ in 0..rng.below(200) {
    step = random_step(real.room, edit rng)
    var next = real
    next.apply(step)
    if not next.room.is_in_match() { break }  // The ending shows everything.
    real = next
    steps.push(step)
  }

  (text, shuffle) = disguise(real.room.current(), viewer, edit rng)
  var other = World(text, shuffle, players, client, limit)
  for step in steps { other.apply(step) }
  expect other.heard == real.heard
}

// Returns what the host and each player are told if they look, and if they rejoin.
fn Room.reminders(self) -> List<Text> {
  var told = List<Text>()
  for member in @members() {
    var room = copy self, mail = List<Message>()
    client = ClientId(99)
    _ = room.rejoin(client, member.key, edit mail)
    told.push(mail.filter(message => message.to == client).map(message => message.text).join("\n"))
    told.push(room.enter(client, "look")[0].text)
  }

  told
}

test "whatever has happened, a look or a rejoin repeats the open question, and no other" (
  seed: Int,
) {
  var rng = random.new(seed)
  var world = World(secret_page, rng.next(), rng.between(3, 6), host_client)
  var asked: (Int, Int)? = none
  for step_count in 1..=150 {
    step = random_step(world.room, edit rng)
    turns_taken = world.room.current().turns_taken
    world.apply(step)
    current = world.room.game else return
    if step is :send(_, :play(:ask(strip, row))) and current.turns_taken > turns_taken {
      asked = (strip, row)
    }

    if step_count % 15 != 0 { continue }
    for told in world.room.reminders() {
      if asked is some((strip, row)) and current.puzzle.right_of[strip] is none {
        text = secret_at(current.puzzle, strip, row)
        question = "{draw.letter(strip)}, row {row + 1}: |{text}|  (`offer STRIP {row + 1}`)"
        expect told.contains("who can continue {question}") and told.count("offer") == 1
      } else {
        expect not ["question", "continue", "offer"].any(word => told.contains(word))
      }
    }
  }
}
