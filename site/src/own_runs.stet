// Asks someone for what they know about the legs that they've run.
import icons { Icon }
import ../../share/road { Stretch, span }
import ../../src/wanted { OwnRun }

// The form for notes, with these distances filled in.
pub fn write_link(version_id: Str, leg: Int, at: Stretch) -> Href {
  "/write/{version_id}/{leg}?from={at.from.text()}&to={at.to.text()}"
}

pub view OwnRuns(runs: [OwnRun]) {
  <hgroup>
    <h2>"Hand down what you know"</h2>
    <p>
      "Ran in an earlier year? " <a href="/years">"Find your leg"</a> " and put your name on it."
    </p>
  </hgroup>
  <div class="tiles own-runs">
    for own in runs key own.run.year { <RunCard own={own}/> }
  </div>
}

view RunCard(own: OwnRun) {
  (run, leg) = (own.run, own.run.leg)

  <div class="card stack">
    <hgroup>
      <h3>
        <a href="/course/{run.year}/legs/{leg.number}">"Your leg {leg.number}, {run.year}"</a>
      </h3>
      <p>{leg.ends()}</p>
    </hgroup>
    <p>
      if own.gaps.is_empty() {
        "It has no gaps on this year's course."
      } else {
        "This year's team has nothing on:"
      }
    </p>
    <div class="row">
      for gap in own.gaps key gap.from.units {
        <a class="button small" href={write_link(run.version_id, leg.number, gap)}>
          <Icon name={icons.pencil}/>{span(gap)}
        </a>
      }
    </div>
  </div>
}
