// Why a run stops, apart from a wrong command line or a failed read or write.

pub type Failure = bad_file(LogLine) | unknown_paper(LogLine)
