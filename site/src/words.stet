// How the page names and colors things, so that every screen says them alike.
import ../../src/state { Occasion }

pub table occasion_title(occasion: Occasion) -> Str {
  :earthquake => "Earthquake roll call"
  :drill      => "Drill"
}
