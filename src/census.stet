// Counts the documents that use each word. Each core has a census of its own, and they're merged
// when the counting ends.
//
// A document's spellings of a word only count once, so a run can't wait until then to be respelled,
// as it does in a tally. It's respelled when a core first meets it, and the answer is kept.
import ./keys
import ./scanner { Scanner }
import ./tally { Tally }
import ./users { CutNumber, Document, Users }
import ./word_table { WordTable }
import ./words

// A core's counter passes on each run that it finds, and its reader says where documents start.
pub port Documents {
  start(cut: CutNumber?)

  add_batch(batch: Scanner)
    proved require batch.has_every_run()

  add_run(run: [u8])
}

pub type Census {
  // In place of a count, this has each word's place in `users`. So a word that it lacks has 0.
  places: Tally,
  // This does the same for runs such as dogs' and École, which have their words' places.
  respelled: Tally,
  users: List<Users> = [Users.new()],
  // The documents that use any word at all.
  all: Users = Users.new(),
  // Runs are ignored until a document starts.
  document: Document? = none,
  started: Size = 0,
  // This is scratch space, with a place for each run of a batch.
  found: List<Size> = [],
}

// Give each census its own seed, or one's words would pile up in another's tables as they're
// merged.
pub fn Census.new(seed: u64) -> Census {
  Census { places: Tally.new(seed), respelled: Tally.new(seed) }
}

// How many documents have any words.
pub fn Census.total(self) -> Int { @all.count() }

pub fn Census.count_of(self, word: [u8]) -> Int { @users[@places.count_of(word)].count() }

pub Census is Documents {
  // Starts a new document, or a part of one that's cut.
  fn start(edit self, cut: CutNumber?) {
    @started += 1
    @document = if cut is some(number) { Document.cut(number) } else { Document.whole(@started) }
  }

  fn add_batch(edit self, batch: Scanner) {
    document = @document else return

    // A large table isn't in the cache, so each step fetches what the next will need.
    @found.grow_to(batch.short_runs, 0)
    for i in 0..batch.short_runs { @places.prefetch([batch.low[i], batch.high[i]]) }
    for i in 0..batch.short_runs {
      @found[i] = @places.count_of_halves([batch.low[i], batch.high[i]])
      @users.prefetch(@found[i])
    }

    for i in 0..batch.short_runs {
      if @found[i] > 0 {
        @add_use(@found[i], document)
      } else {
        keys.with_word([batch.low[i], batch.high[i]], run => @add_run(run))
      }
    }

    for i in 0..batch.long_runs { @add_run(batch.long_run(i)) }
  }

  fn add_run(edit self, run: [u8]) {
    document = @document else return
    var place = @places.count_of(run)
    if place == 0 { place = @respelled.count_of(run) }
    if place > 0 { return @add_use(place, document) }

    found = words.list(run)
    for word in found {
      place = @place_for(word)
      @add_use(place, document)
    }

    if found is [word] and word.bytes != run { @respelled.add(run, place) }
  }
}

inline fn Census.add_use(edit self, place: Size, document: Document) {
  @users[place].add(document)
  @all.add(document)
}

// Gives the word a place, if it has none yet.
fn Census.place_for(edit self, word: [u8]) -> Size {
  known = @places.count_of(word)
  if known > 0 { return known }
  @places.add(word, @users.size)
  @users.push(Users.new())
  @users.size - 1
}

// Returns the census of all that the cores read.
pub fn merged(take each_core: List<Census>) -> Census {
  var all = each_core.pop() else panic("there's at least one core")
  all.respelled = Tally.new(0)  // Only the counting needed these.
  for other in take each_core { all.merge(other) }
  all
}

fn Census.merge(edit self, take other: Census) {
  @all.merge(other.all)
  (up_to_8, up_to_16, up_to_24, longer) = (take other.places).into_tables()
  @merge_table(up_to_8, other.users)
  @merge_table(up_to_16, other.users)
  @merge_table(up_to_24, other.users)
  @merge_table(longer, other.users)
}

fn Census.merge_table<T: WordTable>(edit self, places: T, found_users: [Users]) {
  var from = 0, word = List<u8>()
  while places.next_word(from, 1, edit word) is some(found) {
    place = @place_for(word)
    @users[place].merge(found_users[found.count])
    from = found.place + 1
  }
}
