// The older builds, by what they kept of a session's moves.
pub type OlderBuild = without_origins | without_trails

pub fn downgrade(edit session: Session, build: OlderBuild) {
  session.trails = none
  if build is :without_origins { session.origins = none }
}
