// A Job goes by positions in the pole lists, which move whenever the clerk changes those. So a job
// that has to outlast such a change is kept by its line's name and its poles' numbers.
import json { Json }
import ./lines { Line }
import ./reports { Fault, Job }
import ./words { phrase_key }

// Only a span has an `other_pole`.
pub data NamedJob { line: Text, pole: Text, other_pole: Text? = none, fault: Fault }
pub NamedJob is Json

pub fn name_job(line: Line, job: Job) -> NamedJob {
  claim result.line == line.name and result.is_at(line, job)

  NamedJob {
    line: line.name,
    pole: line.poles[job.at],
    other_pole: if job.fault == :wire { some(line.poles[job.at + 1]) } else { none },
    fault: job.fault,
  }
}

// Whether the job has this fault and these poles, whichever way round the line is listed.
pub spec fn NamedJob.is_at(self, line: Line, job: Job) -> Bool {
  if job.fault != @fault or job.at < 0 or job.last_pole() >= line.poles.size { return false }
  (first, last) = (line.poles[job.at], line.poles[job.last_pole()])
  other = @other_pole else @pole
  (first == @pole and last == other) or (first == other and last == @pole)
}

pub fn NamedJob.line_in(self, lines: [Line]) -> Int? {
  wanted = phrase_key(@line)
  lines.find_where(line => line.name_keys.has(wanted))
}

// This is none if the pole or the span isn't listed any more.
pub fn NamedJob.job_in(self, lines: [Line]) -> Job? {
  claim every job: Job {
    (result == job) == (@line_in(lines) == job.line and @is_at(lines[job.line], job))
  }

  line = try @line_in(lines)
  stretch = try lines[line].stretch(@pole, @other_pole else @pole)
  if stretch.last - stretch.first != Int(@fault == :wire) { return none }
  Job { line, at: stretch.first, fault: @fault }
}

// Whether it's at this pole, or on wire that ends there, even if that span isn't listed any more.
pub fn NamedJob.touches(self, lines: [Line], line: Int, pole: Str) -> Bool {
  (@pole == pole or @other_pole == pole) and @line_in(lines) == line
}

// Gives "12" for a pole, and "12–13" for a span.
pub fn NamedJob.place(self) -> Text {
  if @other_pole is some(other) { "{@pole}–{other}" } else { @pole }
}
