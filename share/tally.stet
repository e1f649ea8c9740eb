// How many marks there are of each verdict. The server and the page both count with this.
import ./verdict { Verdict }

pub data Tally { current: Int, outdated: Int, missing: Int, never_reported: Int }

pub fn Tally.new(verdicts: [Verdict]) -> Tally {
  Tally {
    current: verdicts.count(it => it is :current),
    outdated: verdicts.count(it => it is :outdated),
    missing: verdicts.count(it => it is :missing),
    never_reported: verdicts.count(it => it is :never_reported),
  }
}

pub fn Tally.count_of(self, verdict: Verdict) -> Int {
  match verdict {
    :current => @current
    :outdated => @outdated
    :missing => @missing
    :never_reported => @never_reported
  }
}

pub fn Tally.total(self) -> Int { @current + @outdated + @missing + @never_reported }
