// What the store tells its operator, as it happens.
import ./chain { Break }
import ./page { Damage, PageNumber }

// The page was rebuilt at `version`, from an image and this many changes.
pub data Repair { number: PageNumber, damage: Damage, version: u64, changes: u32 }

// A page failed its check, and can't be rebuilt. If it's `ahead_of_log`, then the log and the index
// are what's outdated, and a rebuild would undo saved changes.
pub type Loss = broken_chain(Damage, Break) | ahead_of_log(number: PageNumber, found: u64)

// Whether the page may turn out not to be lost, once the disk works again.
pub fn Loss.is_refused(self) -> Bool {
  self is :broken_chain(damage, broken) and (damage is :refused or broken.cause is :refused)
}

pub Loss is Shown {
  fn text(self) -> Text {
    match self {
      :broken_chain(_, broken) if @is_refused() =>
        "page {broken.number} may be lost, but the disk wouldn't read it or its chain"
      :broken_chain(damage, broken) =>
        "page {broken.number} is lost: {damage}, and its chain is broken: {broken}"
      :ahead_of_log(number, found) =>
        "page {number} is at version {found}, of which the index and the log know nothing"
    }
  }
}

pub type Event =
  | repaired(Repair)
  | lost(Loss)
  | chain_broken(Break)
  | free_page_reimaged(Break)
  | refused_page_kept(PageNumber)
  | write_deferred(reason: Text)
  | compaction_deferred(reason: Text)
  | index_rebuilt
  | index_caught_up(commits: Int)
  | dropped_unfinished_commit
  | log_damaged
  | log_replaced
  | log_not_rewritten(reason: Text)
  | gave_up(lost_pages: Int, doubtful_leaves: Int)
  | injected(fault: Text)

pub Event is Shown {
  fn text(self) -> Text {
    match self {
      :repaired(Repair { number, damage, version, changes }) =>
        "repaired page {number}: {damage}; rebuilt version {version} from the image of version "
          + "{version - changes} and {Int(changes).with_noun("change", "changes")}"
      :lost(loss) => "{loss}"
      :chain_broken(broken) =>
        "page {broken.number} is sound, but needs a fresh image, as its chain is broken: {broken}"
      :free_page_reimaged(broken) =>
        "page {broken.number} is damaged, but holds no data, and just needs a fresh image, as its "
          + "chain is broken: {broken}"
      :refused_page_kept(number) =>
        "page {number} wasn't written over, as the disk wouldn't read it"
      :write_deferred(reason) => "a write failed, but the log has its data: {reason}"
      :compaction_deferred(reason) => "the log wasn't compacted: {reason}"
      :index_rebuilt => "rebuilt the index from the log"
      :index_caught_up(commits) =>
        "brought the index up to date with {commits.with_noun("commit", "commits")} from the log"
      :dropped_unfinished_commit => "dropped an unfinished commit from the end of the log"
      :log_damaged => "the log is damaged, so some chains may be broken until the next scrub"
      :log_replaced => "replaced the damaged log with a fresh image of each page"
      :log_not_rewritten(reason) =>
        "the log wasn't copied, so a power cut may break its newest chains: {reason}"
      :gave_up(lost_pages, doubtful_leaves) =>
        "gave up {lost_pages.with_noun("lost page", "lost pages")}, and left out "
          + doubtful_leaves.with_noun("doubtful leaf", "doubtful leaves")
      :injected(fault) => "injected a fault: {fault}"
    }
  }
}

pub port Operator {
  tell(event: Event)
}
