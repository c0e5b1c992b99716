// Runs every check on one feed.
import ./feed { Feed }
import ./sheet

pub data Findings { problems: List<sheet.Problem> }

pub fn Findings.count(self) -> Int { @problems.size }

pub fn findings(schedule: Feed) -> Findings { Findings { problems: schedule.problems } }
