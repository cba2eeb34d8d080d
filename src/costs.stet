// What a job costs the client, to compare with what it would cost without its alignments.
import ./cut_list { Entry }
import ./jobs { Job }
import ./plans { Plan }

pub data Cost { thin_pieces: Int, boxes: Int }

pub data Comparison { aligned: Cost, free: Cost }

// This works the whole plan out a second time. It's none if the job has no alignments.
pub fn compare(job: Job, entries: [Entry]) -> Comparison? {
  if job.alignments.is_empty() { return none }

  Comparison { aligned: of(job, entries), free: without_alignments(job) }
}

fn of(job: Job, entries: [Entry]) -> Cost {
  Cost { thin_pieces: entries.count(entry => entry.thinness.is_thin()), boxes: job.order.boxes }
}

fn without_alignments(job: Job) -> Cost {
  // The floor has been accepted, so this is only refused if its best position lays nothing.
  free = jobs.work_out(Plan { settings: job.settings, places: job.floor.places }) catch _ {
    return Cost { thin_pieces: 0, boxes: 0 }
  }

  of(free, cut_list.entries(free))
}
