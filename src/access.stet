// Who may do what. Everyone who is signed in may read everything and log estimates, and reviewers
// may also publish charts and flag estimates.
import server/http

// The role in the tokens file that makes someone a reviewer. An observer's is 0.
pub const reviewer_role = 1

// The rules about reviewers share that constant with the code, so this says what it has to mean.
pub proof fn only_role_zero_is_an_observers(role: Int) {
  require role >= 0
  claim (role < reviewer_role) == (role == 0)
}

pub type Observer = http.SignedIn<Text>
pub type Reviewer = http.Staff<Text>
