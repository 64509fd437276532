// Makes a front page from a finished chart, which it leaves as it is.
import time { Date }
import ./chart { Chart }
import ./counts { Series }
import ./ranking { Place }
import ./releases
import ./seating { Candidate, Seats }
import ./waiting { Days }

pub data Request { seats: Seats, new_seats: Seats, new_days: Days, stall_days: Days }
  where new_seats <= seats

pub data Stalled { place: Place, last_release: Date }

// Both lists are in the chart's order.
pub data Page { request: Request, seated: List<Candidate>, stalled: List<Stalled> }

// The chart has to be that of this catalog.
pub fn page(chart: Chart, catalog: Map<Text, Series>, request: Request) -> Page {
  as_of = chart.cutoff.as_of
  var candidates = List<Candidate>(), stalled = List<Stalled>()
  for place in chart.places {
    series = catalog[place.entry.series]
    if releases.has_stalled(series, as_of, chart.goal, request.stall_days) {
      last_release =
        releases.last_day(series, as_of) else panic("a reader's wait can't end before a release")
      stalled.push(Stalled { place, last_release })
    } else {
      is_newcomer = releases.is_newcomer(series, as_of, request.new_days)
      candidates.push(Candidate { place, is_newcomer })
    }
  }

  Page { request, seated: seating.seat(candidates, request.seats, request.new_seats), stalled }
}
