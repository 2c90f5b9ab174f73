// Times the package on a market's worth of quotes, on years of bars, and on changes to a path.
import random
import splitadjust { Bar, PricePath, Quote, Split }
import extra/timing

// Ten years of one-minute bars, with 252 days in a year and 390 minutes in a day.
const minutes = 10 * 252 * 390
const days = 30 * 252
const instrument_count = 10_000

// Every period's factor is a fraction, so that every price has to be rounded.
fn sample_path() -> PricePath<16> {
  var path = PricePath<16>(:original)
  for i, (new_shares, old_shares) in [(3, 2), (7, 1), (1, 10), (5, 4), (21, 20), (4, 1)] {
    effective = minutes * i / 6
    path.add(Split { effective, new_shares: u64(new_shares), old_shares: u64(old_shares) }, [])
  }

  path
}

fn sample_bars(count: Size) -> List<Bar> {
  var rng = random.new(1)
  List.filled_by(count, i => {
    low = 1_000_000 + rng.below(1_000_000)
    Bar { time: i * minutes / count, open: low + 20, high: low + 90, low, close: low + 50 }
  })
}

// Nine 3% stock dividends that are still to come, so that every sample price needs a division.
fn dividend_path() -> PricePath<16> {
  var path = PricePath<16>(:latest)
  for year in 1..=9 {
    path.add(Split { effective: 2 * minutes + year, new_shares: 103, old_shares: 100 }, [])
  }

  path
}

fn rebuild(path: PricePath<16>, bars: [Bar], edit out: [Bar]) {
  path.adjust_bars(bars, edit out) catch e { panic("{e}") }
}

// Postpones a path's newest split, withdraws it, and then reloads the list that the path began
// with.
fn change_and_restore(edit path: PricePath<16>, saved: [Split], history: [Bar]) {
  newest = saved[saved.size - 1]
  postponed = Split { ..newest, effective: newest.effective + 7 }
  {
    _ = path.correct(newest, postponed, history)
    _ = path.withdraw(postponed, history)
    _ = path.reload(saved, history)
  } catch e {
    panic("{e}")
  }
}

fn main() {
  path = sample_path()
  dividing = dividend_path()
  market = List.filled(instrument_count, path)
  var rng = random.new(2)
  feed = List.filled_by(100_000, i => {
    bid = 1_000_000 + rng.below(1_000_000)
    (rng.below(instrument_count), Quote { time: minutes + i, bid, ask: bid + 100 })
  })

  quotes = timing.inputs_with_size([feed], "quotes", batch => batch.size)
  daily = timing.inputs_with_size([sample_bars(days)], "bars", bars => bars.size)
  by_minute = timing.inputs_with_size([sample_bars(minutes)], "bars", bars => bars.size)
  var daily_out = sample_bars(days), minute_out = sample_bars(minutes)
  var adjusted = feed.map(((_, quote)) => quote), trades = List.filled(feed.size, 0)
  saved = timing.inputs_with_size([path.splits()], "changes", _ => 3)
  history = sample_bars(minutes)
  var changing = copy path
  var latest = PricePath<16>(:latest), trimmed = copy latest, dropped = 0
  _ = latest.reload(path.splits(), [])
  cutoffs = timing.inputs_with_size([minutes / 2], "trims", _ => 1)

  report = timing.run((edit bench) => {
    bench.time("trades of 1 instrument", quotes, batch => {
      for i, (_, quote) in batch {
        trades[i] = path.adjust_price(quote.time, quote.bid) catch e { panic("{e}") }
      }
    })

    bench.time("quotes of 1 instrument", quotes, batch => {
      for i, (_, quote) in batch {
        adjusted[i] = path.adjust_quote(quote) catch e { panic("{e}") }
      }
    })

    bench.time("quotes of 10,000 instruments", quotes, batch => {
      for i, (id, quote) in batch {
        adjusted[i] = market[id].adjust_quote(quote) catch e { panic("{e}") }
      }
    })

    bench.time("30 years of daily bars", daily, bars => rebuild(path, bars, edit daily_out))
    bench.time("10 years of minute bars", by_minute, bars => rebuild(path, bars, edit minute_out))
    bench.time("quotes, with division", quotes, batch => {
      for i, (_, quote) in batch {
        adjusted[i] = dividing.adjust_quote(quote) catch e { panic("{e}") }
      }
    })

    bench.time("daily bars, with division", daily, bars => rebuild(dividing, bars, edit daily_out))
    bench.time(
      "minute bars, with division",
      by_minute,
      bars => rebuild(dividing, bars, edit minute_out),
    )

    bench.time("3 changes", saved, splits => change_and_restore(edit changing, splits, []))
    bench.time(
      "3 changes, with minute bars",
      saved,
      splits => change_and_restore(edit changing, splits, history),
    )

    bench.time("copying and trimming a path", cutoffs, cutoff => {
      trimmed = copy latest
      dropped = trimmed.trim(cutoff)
    })
  })

  Console.print(report.text())
  Console.print(
    "checksum {(daily_out + minute_out).sum(bar => bar.close) + adjusted.sum(quote => quote.bid) + trades.sum() + dropped}"
  )
}
