// The command line: pagemend DIR COMMAND. What each command does is in commands.stet.
import cli
import system
import ./commands
import ./events { Operator }
import ./faults { Fault }
import ./key_ranges { KeyRange }
import ./outcomes { Outcome }
import ./page { PageNumber }

// Keeps a catalog in DIR, and rebuilds any page that it finds damaged or outdated.
data Options { folder: cli.File, command: Command }

type Command =
  | init(InitOptions)  // make an empty store
  | put(key: Text, value: Text)  // set a key's value
  | append(key: Text, text: Text)  // add to the end of a key's value, or create the key
  | get(key: Text)  // print a key's value
  | delete(key: Text)  // remove a key, if it's there
  | load  // set keys in one commit, from lines of KEY, a tab and VALUE on standard input
  | scan(ScanOptions)  // print keys and values in order
  | pages  // list each page's version and health, without repairing it
  | chain(page: PageNumber)  // list a page's last image and the changes since
  | scrub  // check every page and chain, and mend each from the other
  | salvage  // scrub, give up the pages that are lost for good, and list the gaps
  | gaps(GapsOptions)  // list the ranges of keys where rows may have been lost
  | compact  // shrink the log to one fresh image of each page
  // damage a page (flip, zero, tear, misdirect, stale) or its chain (record, image)
  | inject(fault: Fault, page: PageNumber, InjectOptions)
  | drill(DrillOptions)  // damage random pages, and check that each is rebuilt byte for byte

data InitOptions {
  chain_limit: u32 = 16,  // the most changes that may follow a page's image
}

data ScanOptions {
  from: Text?,      // start at this key
  to: Text?,        // stop before this key
  unchecked: Bool,  // as a last resort, read just the pages, whose rows may be outdated
}

data GapsOptions {
  clear: Bool,  // forget them all, once their rows have been reloaded
}

data InjectOptions {
  allow_loss: Bool,  // go ahead even if the page could then never be rebuilt
}

data DrillOptions {
  rounds: u32 = 10,  // how many faults to inject
  seed: u64?,        // repeat the drill that printed this seed
}

Options is cli.Cli { folder as "DIR", command as "COMMAND" }

// The bytes that were typed, which needn't be UTF-8.
fn typed(argument: Str) -> List<u8> { system.raw_name_bytes(argument) }

fn run(folder: Path, command: Command) -> Outcome {
  match command {
    :init(options) => commands.init(folder, options.chain_limit)
    :put(key, value) => commands.put(folder, typed(key), typed(value))
    :append(key, text) => commands.append(folder, typed(key), typed(text))
    :get(key) => commands.get(folder, typed(key))
    :delete(key) => commands.delete(folder, typed(key))
    :load => commands.load(folder)
    :scan(options) => {
      range = KeyRange { from: typed(options.from else ""), to: options.to.map(key => typed(key)) }
      if options.unchecked {
        commands.scan_unchecked(folder, range)
      } else {
        commands.scan(folder, range)
      }
    }
    :pages => commands.list_pages(folder)
    :chain(number) => commands.list_chain(folder, number)
    :scrub => commands.scrub(folder)
    :salvage => commands.salvage_store(folder)
    :gaps(options) => commands.list_gaps(folder, clears_first: options.clear)
    :compact => commands.compact(folder)
    :inject(fault, number, options) => commands.inject(folder, fault, number, options.allow_loss)
    :drill(options) => commands.drill(folder, options.rounds, options.seed)
  }
}

fn main() -> u8 {
  options = cli.read<Options>("pagemend") catch e { return cli.report(e) }
  with Operator = outcomes.StandardError {} {
    outcomes.report(() => run(options.folder.path(), options.command))
  }
}
