// Saves --out and --ask, and prints.
//
// A link may have changed since the run began. A save has chosen its file by the time that it calls
// its function, so each asks the guards again there, and no later change can lead it to an input.
import io
import ./documents
import ./guards { refuse_answered_sheet, refuse_shared_files }
import ./options { Options }
import ./pieces { Source }
import ./saving
import ./survey { Job, Survey }

// The repaired listings are never held whole, so they're saved as they're surveyed.
pub fn survey_into_file(job: Job, source: Source, path: Path, options: Options) -> Survey {
  claim if succeeds { refuse_shared_files(options) returned _ }

  if saving.can_draft(path) {
    return saving.save(path, (edit draft) => {
      refuse_shared_files(options)
      with saving.Output = edit draft { job.run(source, bytes => saving.Output.add(bytes)) }
    })
  }

  var found: Survey? = none
  io.save_with(path, add => {
    refuse_shared_files(options)
    found = job.run_in_order(source, add)
  })

  found else panic("a save that succeeds has called its function")
}

pub fn save_sheet(job: Job, found: Survey, path: Path, options: Options) {
  proved require job.wanted is :sheet | :both
  claim if succeeds {
    refuse_shared_files(options) returned _
      and refuse_answered_sheet(options) returned _
      and io.save_with(path, _, _) returned _
  }

  io.save_with(path, add => {
    refuse_shared_files(options)
    documents.write(job.sheet(found), add)

    // A reviewer may have saved answers since the run began, so this comes as late as it can.
    refuse_answered_sheet(options)
  })
}

pub fn print_report_or_sheet(job: Job, found: Survey) {
  match job.wanted {
    :report | :both => documents.print(job.report(found))
    :sheet => documents.print(job.sheet(found))
  }
}
