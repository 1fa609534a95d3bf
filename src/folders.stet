// Keeps the folders that are read apart from the one that's written.
import io
import ./bench { Problem }

// Python may change anything below the drafts folder, so the stations' records can't be there. And
// a drafts folder among them would be taken for an export. `label` names their argument.
pub fn check_apart(label: Str, records: Path, drafts: Path) {
  overlap = (io.is_within(records, drafts) or io.is_within(drafts, records)) catch e {
    fail Problem { message: "{e}" }
  }

  if overlap {
    fail Problem { message: "{label} and --drafts can't be inside each other" }
  }
}
