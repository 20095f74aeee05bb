// The command line. The comments on Options and its fields are the text of --help.
import cli
import ./flow_checks { Tolerance }

// Compares a minimum degree order for a network's equations with the old module's order.
// Exits with 0 if the new order is adopted, and 1 if the old one is kept.
// With --order, it uses that order alone, and exits with 1 if anything is overloaded or cut off.
pub data Options {
  network: cli.File,
  // how far a line's two flows may be apart, or (if above 0.001) a flow over its rating
  tolerance: Tolerance = 0.001,
  flows: Bool,       // list every line's flow
  save: cli.File?,   // write the order to use, with one junction on each line
  order: cli.File?,  // study the network in this saved order
  cases: cli.File?,  // with --order, study these outages, new lines and powers too
}
  where order is none or save is none, "--save can't be used with --order",
    cases is none or order is not none, "--cases needs --order"

pub Options is cli.Cli {
  network as "NETWORK",
  tolerance as "--tolerance MW",
  save as "--save FILE",
  order as "--order FILE",
  cases as "--cases FILE"
}
