// Who may do what. Everyone who is signed in may read everything and log estimates, and reviewers
// may also publish charts.
import server/http

// The role in the tokens file that makes someone a reviewer. An observer's is 0.
pub const reviewer_role = 1

pub type Observer = http.SignedIn<Text>
pub type Reviewer = http.Staff<Text>
