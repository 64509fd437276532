// Makes a front page from a finished chart, which it leaves as it is.
import time { Date }
import ./chart { Chart }
import ./counts { Series }
import ./ranking { Place }
import ./releases
import ./seating { Candidate, Plan }
import ./waiting { Days }

pub data Request { plan: Plan, new_days: Days, stall_days: Days }

pub data Stalled { place: Place, last_release: Date }

// Both lists are in the chart's order.
pub data Page { request: Request, seated: List<Candidate>, stalled: List<Stalled> }

spec fn is_stalled(place: Place, chart: Chart, catalog: Map<Text, Series>, days: Int) -> Bool {
  catalog.get(place.entry.series) is some(series)
    and releases.is_stalled(series, chart.cutoff.as_of, chart.goal, days)
}

spec fn is_new(place: Place, chart: Chart, catalog: Map<Text, Series>, days: Int) -> Bool {
  catalog.get(place.entry.series) is some(series)
    and releases.is_new(series, chart.cutoff.as_of, days)
}

// The chart has to be that of this catalog.
pub fn page(chart: Chart, catalog: Map<Text, Series>, request: Request) -> Page {
  claim result.request == request

  // Every ranked series that has stalled is listed, with its own last release.
  claim identical(
    result.stalled.map(each => each.place),
    chart.places.filter(place => is_stalled(place, chart, catalog, request.stall_days)),
  )

  claim every each in result.stalled {
    catalog.get(each.place.entry.series) is some(series)
      and releases.is_last_day(each.last_release, series, chart.cutoff.as_of)
  }

  // All the others compete for the seats that were asked for.
  claim any seating.seat(given, plan) returned seated {
    identical(result.seated, seated)
      and plan == request.plan
      and identical(
        given.map(one => one.place),
        chart.places.filter(place => not is_stalled(place, chart, catalog, request.stall_days)),
      )
      and every one in given {
        one.is_newcomer == is_new(one.place, chart, catalog, request.new_days)
      }
  }

  // No stalled series is seated, and no series more often than it's ranked.
  claim every one in result.seated {
    not is_stalled(one.place, chart, catalog, request.stall_days)
  }

  claim every name: Text {
    result.seated.count(one => one.place.entry.series == name)
      <= chart.places.count(place => place.entry.series == name)
  }

  as_of = chart.cutoff.as_of
  var candidates = List<Candidate>(), stalled = List<Stalled>()
  for at, place in chart.places {
    invariant identical(
      candidates.map(one => one.place),
      chart.places[..at].filter(other => not is_stalled(other, chart, catalog, request.stall_days)),
    )

    invariant every one in candidates {
      one.is_newcomer == is_new(one.place, chart, catalog, request.new_days)
    }

    invariant every name: Text {
      candidates.count(one => one.place.entry.series == name)
        <= chart.places[..at].count(other => other.entry.series == name)
    }

    series = catalog[place.entry.series]
    if releases.has_stalled(series, as_of, chart.goal, request.stall_days) {
      last_release =
        releases.last_day(series, as_of) else panic("a reader's wait can't end before a release")
      stalled.push(Stalled { place, last_release })
    } else {
      is_newcomer = releases.is_newcomer(series, as_of, request.new_days)
      candidates.push(Candidate { place, is_newcomer })
    }
  }

  Page { request, seated: seating.seat(candidates, request.plan), stalled }
}
