// The command: it reads a scenario from its options, plays it, and prints what happened.
import cli
import system
import ./bookings { Demand, OfficeCount, Percent }
import ./group { Group }
import ./network { Faults, Latency, Outage }
import ./period { Period }
import ./simulation { CallInterval, Scenario }
import ./summary

type TargetOption = u32 where it >= 1, "must be at least 1"
type RunLength = Duration where it > 0s, "must be more than 0s"

// Simulates offices that watch for worldwide net bookings to cross a target, and prints each
// crossing that they detect, its delay and the messages saved.
data Options {
  target: TargetOption = 10_000,  // the net bookings to watch for
  offices: OfficeCount = 8,       // how many offices there are
  duration: RunLength = 48h,      // how long the bookings go on
  rate: u32 = 600,                // bookings and cancellations an hour, worldwide
  cancellations: Percent = 15,    // how many of those are cancellations
  storms: List<Period>,           // a time when 85% are cancellations, such as 26h..30h
  groups: List<Group>,            // seats booked at once, such as 3:20h:400, or -400 to cancel
  latency: Latency = 2s,          // the longest that a message takes
  loss: Percent = 5,              // how many messages are lost
  duplicates: Percent = 2,        // how many messages arrive twice
  outages: List<Outage>,          // a time when an office is cut off, such as 3:20h..25h
  roll_call: CallInterval?,       // call the roll this often, to find offices that are cut off
  trace: Bool,                    // print every message
  seed: Int = 1,                  // the same seed gives the same run
}
  where outages.all(outage => outage.office < offices), "--outage names an office above --offices",
    groups.all(group => group.office < offices), "--group names an office above --offices",
    groups.all(group => group.at < duration), "--group must come before --duration ends"

Options is cli.Cli {
  cancellations as "--cancellations PERCENT"
  storms as "--storm FROM..TO"
  groups as "--group OFFICE:TIME:SEATS"
  loss as "--loss PERCENT"
  duplicates as "--duplicates PERCENT"
  outages as "--outage OFFICE:FROM..TO"
  roll_call as "--roll-call TIME"
}

fn Options.scenario(self) -> Scenario {
  Scenario {
    target: @target,
    demand: Demand {
      offices: @offices,
      duration: @duration,
      per_hour: @rate,
      cancellations: @cancellations,
      storms: @storms,
    },
    faults: Faults { latency: @latency, loss: @loss, duplicates: @duplicates, outages: @outages },
    seed: @seed,
    roll_call: @roll_call,
    groups: @groups,
  }
}

fn main() -> u8 {
  options = cli.read<Options>("quietwatch") catch e { return cli.report(e) }
  scenario = options.scenario()
  if scenario.find_shortfall() is some(shortfall) {
    message = system.unquoted_line(summary.describe_shortfall(shortfall))
    return cli.report(cli.invalid("quietwatch", message))
  }

  Console.print(summary.describe_scenario(scenario))
  card = simulation.run(scenario, sending => {
    if options.trace { Console.print(summary.describe_sending(sending)) }
  })

  if options.trace { Console.print("") }
  Console.print(summary.describe_results(card).trim_end())
  0
}
