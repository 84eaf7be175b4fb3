// Checks a whole file a piece at a time, and keeps only what its report and its questions need.
import cores
import io
import ./answers { Answers }
import ./audit { Audit, findings_in }
import ./findings { Checker, repair_in_place, with_repairs }
import ./identical { Groups, Names }
import ./listings { Header, ListingsError, Rows }
import ./notes { Page, take_notes }
import ./pieces { Cutter, PieceBytes, Place, Source }
import ./questions { Questions, Ranking, Sheet }
import ./report { Report }

// What a run makes. The sheet has its questions for a reviewer.
pub type Wanted = report | sheet | both

// `columns` are the headings of the chosen columns, and `seed` is for hashing names.
pub data Job {
  checker: Checker,
  columns: List<Text>,
  answers: Answers = Answers(),
  wanted: Wanted = :report,
  piece_bytes: PieceBytes,
  seed: u64,
}

// What a job has found in a whole file. Nothing is gathered for a document that it doesn't want.
pub type Survey {
  notes: List<Page>,
  groups: Groups,
  questions: Ranking,
  pub readonly needs_review: Bool,
}

pub fn Job.report(self, found: Survey) -> Report {
  proved require @wanted is :report | :both

  Report(@columns, @answers.sources(), found.notes, found.groups)
}

pub fn Job.sheet(self, found: Survey) -> Sheet {
  proved require @wanted is :sheet | :both

  Sheet { checker: @checker, columns: @columns, questions: found.questions }
}

// Passes `add` each piece of the repaired file in order, from whichever core is free.
pub fn Job.run(self, source: Source, add: concurrent fn([u8]) fails io.Error) -> Survey {
  @read_twice(source, header => @check_on_cores(source, header, add))
}

// Like `run`, for an output that takes its pieces from one core.
pub fn Job.run_in_order(self, source: Source, add: fn([u8]) fails io.Error) -> Survey {
  @read_twice(source, header => {
    var cutter = Cutter(@piece_bytes), bytes = List<u8>(), tally = Tally {}
    while cutter.next(source, edit bytes) is some(place) {
      checked = @check_piece(header, place, edit bytes)
      tally.pass_on(checked, bytes, add)
    }

    tally
  })
}

fn Job.read_twice(
  self,
  source: Source,
  first_pass: fn(Header) -> Tally fails io.Error | ListingsError,
) -> Survey {
  // A mistake only counts if the file stayed the same, so it's held until that's known.
  ending: Ending = source.fail_if_changed(() => {
    {
      header = source.read_header(@columns, @piece_bytes)
      Ending.surveyed(@finish(source, header, first_pass(header)))
    } catch ListingsError(e) {
      :refused(first_mistake(source, @piece_bytes, e))
    }
  })

  match take ending {
    :surveyed(found) => found
    :refused(mistake) => fail mistake
  }
}

type Ending = surveyed(Survey) | refused(ListingsError)

// A file that isn't UTF-8 is refused for that, even if it has an earlier mistake.
fn first_mistake(source: Source, piece_bytes: Size, found: ListingsError) -> ListingsError {
  source.check_encoding(piece_bytes) catch ListingsError(e) { return e }
  found
}

// One core reads at a time, and one writes, while the others check.
fn Job.check_on_cores(
  self,
  source: Source,
  header: Header,
  add: concurrent fn([u8]) fails io.Error,
) -> Tally {
  // No piece that was cut is left out of the output.
  claim if succeeds { Cutter.next returned none }

  with Spares = SpareBuffers {} {
    (tally, cutter) = cores.fold_stream(
      Cutter(@piece_bytes),
      (edit cutter) => {
        var bytes = Spares.take_one()
        place = try cutter.next(source, edit bytes)
        (place, bytes)
      },
      :in_order,
      Tally {},
      (take piece) => {
        var bytes = take piece.1
        checked = @check_piece(header, piece.0, edit bytes)
        (checked, bytes)
      },
      (edit so_far, take piece) => {
        (checked, bytes) = take piece
        so_far.pass_on(checked, bytes, add)
        Spares.give_back(bytes)
      },
    )

    if tally.end != cutter.at { panic("a piece was left out") }
    tally
  }
}

// A buffer that's used again doesn't have to be filled with zeros first.
locked port Spares = SpareBuffers { take_one, give_back }

type SpareBuffers { buffers: List<List<u8>> = [] }

fn SpareBuffers.take_one(edit self) -> List<u8> { @buffers.pop() else [] }
fn SpareBuffers.give_back(edit self, take buffer: List<u8>) { @buffers.push(buffer) }

// Few enough that the cores end together, and enough to be worth handing to one.
const pieces_per_batch = 8

fn Job.finish(self, source: Source, header: Header, take tally: Tally) -> Survey {
  Tally { places, gathered, needs_review, .. } = take tally
  Gathered { notes, repaired_names, questions: asked } = take gathered
  names = Names(repaired_names, @seed)
  members = find_unrepaired_members(source, header, places, names)
  Survey {
    notes,
    groups: names.into_groups(members),
    questions: asked.into_ranking(),
    needs_review,
  }
}

// The second pass finds the listings that already had one of the repaired names. It runs while the
// disk is still busy with the output, and it saves keeping anything about the other names.
fn find_unrepaired_members(
  source: Source,
  header: Header,
  places: [Place],
  names: Names,
) -> List<u8> {
  if names.is_empty() { return [] }
  with Spares = SpareBuffers {} {
    cores.fold(
      places.chunks(pieces_per_batch).list(),
      :in_order,
      List<u8>(),
      batch => {
        var text = Spares.take_one(), members = List<u8>()
        for place in batch {
          source.read(place.at, place.size, edit text)
          grid = Rows { text, line: place.line }.grid(header)
          names.find_members(text, grid.column(audit.name_column), edit members)
        }

        Spares.give_back(text)
        members
      },
      (edit all, take members) => all.extend(members),
    )
  }
}

// What's kept of some pieces, for the report and for the questions.
type Gathered {
  notes: List<Page> = [],
  repaired_names: List<u8> = [],
  questions: Questions = Questions(),
}

fn Job.gather(self, checked: Audit) -> Gathered {
  claim @wanted is :sheet or result.notes == take_notes(checked)
  claim @wanted is :report or result.questions == Questions.about(checked)

  asked = if @wanted is :report { Questions() } else { Questions.about(checked) }
  if @wanted is :sheet { return Gathered { questions: asked } }
  Gathered {
    notes: take_notes(checked),
    repaired_names: identical.record_repaired_names(checked),
    questions: asked,
  }
}

fn Gathered.append(edit self, take later: Gathered) {
  @notes.append(take later.notes)
  @repaired_names.extend(later.repaired_names)
  @questions.append(take later.questions)
}

type CheckedPiece { place: Place, gathered: Gathered, needs_review: Bool }

// Makes the piece's repairs in `text`.
fn Job.check_piece(self, header: Header, place: Place, edit text: List<u8>) -> CheckedPiece {
  // A piece is refused exactly when it isn't UTF-8, or isn't CSV with the header's width.
  claim succeeds
    == (is_utf8(old text) and listings.is_table(old text, place.line, header.asked_for.size))

  // Its audit has exactly the findings in the chosen columns, with the answers applied. What's
  // printed is gathered from that, and the piece changes only by those repairs and decisions.
  claim if succeeds {
    any Answers.apply(applied, cells, found) returned settled {
      applied == @answers
        and cells.text == old text
        and found == @checker.check(old text)
        and any Job.gather(job, noted) returned gathered {
          kept = findings_in(noted.flawed)
          noted.text == old text
            and job.wanted == @wanted
            and gathered == result.gathered
            and text == with_repairs(old text, kept)
            and (every finding in kept { settled.has(finding) })
            and (every finding in settled {
              kept.has(finding) == header.chooses(old text, place.line, finding.span.start)
            })
            and result.needs_review == any finding in kept { finding.verdict is :review(_) }
        }
    }
  }

  // A piece with a stray quote may end inside a character, so its cells come before its encoding.
  grid = Rows { text, line: place.line }.grid(header)
  listings.check_encoding(text, place.line)

  checked = Audit(text, grid, @answers.apply(grid, @checker.check(text)))
  gathered = @gather(checked)
  needs_review = checked.needs_review()
  repair_in_place(edit text, checked.into_findings())
  CheckedPiece { place, gathered, needs_review }
}

// The pieces so far.
type Tally {
  end: Size = 0,
  places: List<Place> = [],
  gathered: Gathered = Gathered {},
  needs_review: Bool = false,
}

// Passes `add` a piece's repaired bytes, and keeps the rest. No piece can be skipped or repeated.
fn Tally.pass_on(edit self, take piece: CheckedPiece, bytes: [u8], add: fn([u8]) fails io.Error) {
  require piece.place.at == @end
  claim @end == if succeeds { old @end + (old piece).place.size } else { old @end }

  add(bytes)
  CheckedPiece { place, gathered, needs_review } = take piece
  @end += place.size
  @places.push(place)
  @gathered.append(gathered)
  @needs_review = @needs_review or needs_review
}
