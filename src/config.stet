// The grower's config file, which lists the sheds and the people who may call them.
import format
import json { Json }
import settings
import ./budget { Priority }
import ./envelope { Key }
import ./terms { Terms }
import ./units { Name }

pub data ShedEntry is Json { key: Key, terms: format.Flat<Terms> }
pub data CallerEntry is Json { key: Key, may_be_urgent: Bool = false }

pub data Config is Json { sheds: Map<Name, ShedEntry>, callers: Map<Name, CallerEntry> }
  where sheds.all((name, _) => not callers.has(name)), "a shed and a caller can't share a name"

pub fn load(file: Path) -> Config {
  // Whoever has one name's key can't sign for another.
  claim if succeeds {
    every one: Name {
      every other: Name {
        one == other or result.key_of(one) is none or result.key_of(one) != result.key_of(other)
      }
    }
  }

  config = settings.json_file<Config>(file)
  names = config.sheds.keys() + config.callers.keys()
  var owners = Map<Text, Name>()
  for at, name in names {
    invariant every seen in names[..at] {
      config.key_of(seen) is some(key) and owners.get(key) == seen
    }

    key = config.key_of(name) else panic("it's in the config")
    if owners.get(key) is some(owner) {
      fail settings.invalid("--config", "one key is given to both {owner} and {name}")
    }

    owners[key] = name
  }

  // Last season's config would let callers drain this season's batteries.
  for name, shed in config.sheds {
    if shed.terms.value.storage_ends < Clock.now() {
      Log.line("storage has ended in {name}, so no charge is set aside for its check-ins")
    }
  }

  config
}

pub fn Config.key_of(self, name: Name) -> Key? {
  @sheds.get(name)?.key else @callers.get(name)?.key
}

pub fn Config.terms_of(self, shed: Name) -> Terms? { (try @sheds.get(shed)).terms.value }

pub fn Config.allows(self, caller: Name, priority: Priority) -> Bool {
  claim if priority is :routine { result == @callers.has(caller) }
  claim if priority is :urgent { result == (@callers.get(caller)?.may_be_urgent == true) }

  entry = @callers.get(caller) else return false
  priority is :routine or entry.may_be_urgent
}
