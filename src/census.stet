// Counts the documents that use each word. Each core has a census of its own, and they're merged
// when the counting ends.
//
// A document's spellings of a word only count once, so a run can't wait until then to be respelled,
// as it does in a tally. It's respelled when a core first meets it, and the answer is kept.
part proofs/census

import ./choice { Choice, in_word }
import ./keys { Key }
import ./places { Place, PlaceTable, Places }
import ./scanner { Scanner }
import ./tally { can_be_counted }
import ./users { CutNumber, Document, Users }
import ./word_table { WordTable }
import ./words

// A core's counter passes on each run that it finds. A document starts with each span that the core
// reads, and at each divider.
pub port Documents {
  start(cut: CutNumber?)

  add_batch(batch: Scanner)
    proved require batch.has_every_run()

  add_run(run: [u8])
}

pub type Census {
  // Each word's place in `users`. A word with none is given `users[0]`, which stays empty.
  places: Places,
  // Runs such as dogs' and École have their words' places.
  respelled: Places,
  users: List<Users> = [Users.new()],
  // The documents that use any word at all.
  all: Users = Users.new(),
  // Runs are ignored until a document starts.
  document: Document? = none,
  started: Size = 0,
  // This is scratch space, for the place of each of a batch's runs.
  batch_places: List<Place> = List.filled(scanner.max_runs, 0),
}
  claim @users.size > 0 and @users[0] == Users.new()
  claim are_numbered(@places, @users.size) and are_respelled(@respelled, @places)
  claim @all.last <= @started and every each in @users { each.last <= @started }
  claim if @document is some(:whole(number)) { number == @started }

spec fn words_in(run: [u8]) -> [Text] {
  opaque

  if run.size <= 1 << 48 { words.list(run) } else { [] }
}

// The run has just this one word.
spec fn spells(run: [u8], word: [u8]) -> Bool {
  words_in(run).size == 1 and words_in(run)[0].bytes == word
}

spec fn uses_in(run: [u8], choice: Choice) -> Int { in_words(words_in(run), choice) }

spec fn in_words(found: [Text], choice: Choice) -> Int {
  claim result >= 0

  found.sum(word => in_word(word, choice))
}

// The documents that use the chosen word, or any.
spec fn Census.users_of(self, choice: Choice) -> Users {
  word = choice else return @all
  @users.get(@places.of(word)) else Users.new()
}

// If there were any uses of the chosen words, their users have gained the current document.
// Otherwise they're as they were.
spec fn Census.has_seen(self, before: Census, choice: Choice, uses: Int) -> Bool {
  opaque

  if before.document is some(document) and uses > 0 {
    @users_of(choice).has_gained(before.users_of(choice), document)
  } else {
    @users_of(choice) == before.users_of(choice)
  }
}

// Censuses with the same seed merge fastest, since that reads their tables in order.
pub fn Census.new(seed: u64) -> Census {
  claim every choice: Choice { result.users_of(choice) == Users.new() }

  Census { places: Places.new(seed), respelled: Places.new(seed) }
}

// How many documents have any words.
pub fn Census.total(self) -> Int {
  claim result == @users_of(none).size()

  @all.count()
}

pub fn Census.count_of(self, word: [u8]) -> Int {
  claim if can_be_counted(word) { result == @users_of(word).size() }

  @users[@places.find(word)].count()
}

pub Census is Documents {
  // Starts a new document, or a part of one that's cut.
  fn start(edit self, cut: CutNumber?) {
    claim every choice: Choice { @users_of(choice) == (old self).users_of(choice) }

    // A new document hasn't been counted for any word yet.
    claim @document is some(document) and match cut {
      some(number) => document == :cut(number)
      none => every choice: Choice { not @users_of(choice).has(document) }
    }

    @started += 1
    @document = if cut is some(number) { Document.cut(number) } else { Document.whole(@started) }
  }

  fn add_batch(edit self, batch: Scanner) {
    spec short = batch.short_list()
    spec long = batch.long_list()
    claim @document == old @document
    claim every choice: Choice {
      @has_seen(old self, choice, uses_among(scanner.runs_in(batch.batch()), choice))
    } by {
      scanner.lists_have_every_run(batch, run => uses_in(run, choice))
    }

    document = @document else return

    // A large table isn't in the cache, so each step fetches what the next will need.
    for i in 0..batch.short_runs { @places.prefetch([batch.low[i], batch.high[i]]) }
    for i in 0..batch.short_runs {
      invariant every j in 0..i { @batch_places[j] == @places.of(short[j]) }

      @batch_places[i] = @places.find_halves([batch.low[i], batch.high[i]], proof_only(short[i]))
      @users.prefetch(@batch_places[i])
    }

    for i in 0..batch.short_runs {
      invariant @document == document
      invariant every j in 0..short.size {
        @batch_places[j] == 0 or @batch_places[j] == @places.of(short[j])
      }

      invariant every choice: Choice { @has_seen(old self, choice, uses_among(short[..i], choice)) }

      spec before = self
      if @batch_places[i] > 0 {
        @add_use(@batch_places[i], proof_only(short[i]), document)
      } else if batch.high[i] == 0 {
        @add_key<1>([batch.low[i]], proof_only(short[i]))
      } else {
        @add_key<2>([batch.low[i], batch.high[i]], proof_only(short[i]))
      }

      spec done = short[..i]
      proof seen_in_turn(old self, before, self, choice => uses_among(done, choice), short[i])
    }

    for i in 0..batch.long_runs {
      invariant @document == document
      invariant every choice: Choice {
        @has_seen(old self, choice, uses_among(short + long[..i], choice))
      }

      spec before = self
      @add_run(batch.long_run(i))
      spec done = short + long[..i]
      proof seen_in_turn(old self, before, self, choice => uses_among(done, choice), long[i])
    }
  }

  fn add_run(edit self, run: [u8]) {
    claim @follows(old self)
    claim every choice: Choice { @has_seen(old self, choice, uses_in(run, choice)) }

    document = @document else return
    if not can_be_counted(run) { panic("a run has no zero byte, and isn't empty") }
    var place = @places.find(run)
    if place == 0 { place = @respelled.find(run) }
    if place > 0 { @add_use(place, proof_only(run), document) } else { @add_new_run(run, document) }
  }
}

spec fn uses_among(runs: [List<u8>], choice: Choice) -> Int {
  claim result >= 0

  runs.sum(run => uses_in(run, choice))
}

fn Census.add_key<n>(edit self, key: Key<n>, run: ProofOnly<List<u8>>) {
  proved require keys.holds(key, run), not run.has(0)
  claim @follows(old self)
  claim every choice: Choice { @has_seen(old self, choice, uses_in(run, choice)) }

  if not keys.is_whole(key) { panic("a key holds a word of its table's size") }
  var bytes = [u8(0); 8 * n]
  size = keys.unpack(key, edit bytes)
  proof keys.one_word_for_each_key(key, bytes[..size], run)
  @add_run(bytes[..size])
}

// The run has one word, which is at `place`.
inline fn Census.add_use(edit self, place: Place, run: ProofOnly<List<u8>>, document: Document) {
  proved require @document == document,
    words_in(run).size == 1,
    place == @places.of(words_in(run)[0]) > 0
  claim identical(self, Census { ..old self, users: @users, all: @all })
  claim every choice: Choice { @has_seen(old self, choice, uses_in(run, choice)) }

  @users[place].add(document)
  @all.add(document)
}

fn Census.add_new_run(edit self, run: [u8], document: Document) {
  proved require @document == document, @respelled.of(run) == 0
  claim @follows(old self)
  claim every choice: Choice { @has_seen(old self, choice, uses_in(run, choice)) }

  found = words.list(run)
  prove found == words_in(run)
  is_word = found is [only] and only.bytes == run
  for at, word in found {
    invariant at == 0 or @places.of(found[at - 1]) > 0

    // Just the words so far have gained the document.
    invariant every choice: Choice { @has_seen(old self, choice, in_words(found[..at], choice)) }

    // A run that has a place is taken to be that word, without respelling it.
    if not is_word and words.list(word) != [word] { panic("a word is spelled as itself") }
    place = @place_for(word)
    spec before = self
    spec done = found[..at]
    @add_use(place, proof_only(word.bytes), document)
    prove every choice: Choice { uses_in(word, choice) == in_word(word, choice) }
    proof seen_in_turn(old self, before, self, choice => in_words(done, choice), word)
  }

  if found is [word] and not is_word { @respelled.insert(run, @place_for(word)) }
}

// Gives the word a place, if it has none yet.
fn Census.place_for(edit self, word: [u8]) -> Place {
  proved require spells(word, word)
  claim result == @places.of(word) > 0
  claim @follows(old self) and identical(@respelled, old @respelled)
  claim every choice: Choice { @users_of(choice) == (old self).users_of(choice) }

  if not can_be_counted(word) { panic("a word has no zero byte, and isn't empty") }
  known = @places.find(word)
  if known > 0 { return known }
  @places.insert(word, @users.size)
  @users.push(Users.new())
  @users.size - 1
}

// Returns the census of all that the cores read.
pub fn merged(take each_core: List<Census>) -> Census {
  // A word has the whole documents of all the cores, and each cut one that any of them found it in.
  claim every choice: Choice { is_union(result.users_of(choice), each_core, choice) }

  var all = Census.new(0)
  for census in take each_core {
    var other = take census
    other.respelled = Places.new(0)  // Only the counting needed these.

    // It's quicker to add the smaller to the larger.
    if other.users.size > all.users.size { swap(edit all, edit other) }
    all.merge(other)
  }

  all
}

spec fn is_union(all: Users, each_core: [Census], choice: Choice) -> Bool {
  all.whole == each_core.sum(census => census.users_of(choice).whole)
    and every number in 0..users.max_cut {
      has_bit(all.cut, number)
        == (each_core.count(census => has_bit(census.users_of(choice).cut, number)) > 0)
    }
}

fn Census.merge(edit self, take other: Census) {
  claim every choice: Choice {
    @users_of(choice).is_merged((old self).users_of(choice), other.users_of(choice))
  }

  @all.merge(other.all)

  // Without room, the other's words would pile up (see word_table.stet).
  @places.make_room_for(other.places)
  (up_to_8, up_to_16, up_to_24, longer) = (take other.places).into_tables()
  @merge_table(up_to_8, other.users)
  @merge_table(up_to_16, other.users)
  @merge_table(up_to_24, other.users)
  @merge_table(longer, other.users)
}

fn Census.merge_table<T: WordTable + Owned>(edit self, table: PlaceTable<T>, their_users: [Users]) {
  proved require every word: List<u8> { table.of(word) == 0 or spells(word, word) }
  claim @all == old @all
  claim every word: List<u8> { @has_merged(old self, word, table.of(word), their_users) }

  var from = 0, word = List<u8>(), pairs = List<Pair>()
  spec var merged_to = 0
  while table.next_word(from, edit word) is some(found) {
    invariant @all == old @all and merged_to <= from and are_paired(pairs, @places)
    invariant every each: List<u8> {
      their_place(pairs, each) == place_between(table, each, merged_to, from)
    }

    invariant every each: List<u8> {
      @has_merged(old self, each, place_between(table, each, 0, merged_to), their_users)
    }

    pairs.push(Pair { word: proof_only(word), ours: @place_for(word), theirs: found.place })
    from = found.slot + 1
    if pairs.size == merge_batch {
      @merge_users(pairs, their_users)
      pairs.clear()
      spec merged_to = from
    }
  }

  @merge_users(pairs, their_users)
}

// A word's places in two censuses.
data Pair { word: ProofOnly<List<u8>>, ours: Place, theirs: Place }

const merge_batch = 256

// The users are seldom in the cache, and a loop that does nothing else can fetch several at once.
fn Census.merge_users(edit self, pairs: [Pair], their_users: [Users]) {
  proved require are_paired(pairs, @places)
  claim identical(self, Census { ..old self, users: @users })
  claim every word: List<u8> {
    @has_merged(old self, word, their_place(pairs, word), their_users)
  }

  for at, pair in pairs {
    invariant every word: List<u8> {
      @has_merged(old self, word, their_place(pairs[..at], word), their_users)
    }

    @users[pair.ours].merge(their_users[pair.theirs])
  }
}
