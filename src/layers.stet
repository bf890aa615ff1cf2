// What can lie on top of what. The table is at the bottom. The log can lie on the table, the rules
// on either of those, and the question about quitting on any of the three. The game only runs while
// nothing lies on the table.
import ./bookmark { Bookmark }

// The topmost page, which hides any that are under it.
pub type Page = table | log(Bookmark) | rules(log_below: Bookmark?)

// The question leaves the page in sight, but takes all the keys.
pub data Layers { page: Page = :table, is_asking_to_quit: Bool = false }
