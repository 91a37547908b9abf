// The grower's config file, which lists the sheds.
import format
import json { Json }
import settings
import ./envelope { Key }
import ./terms { Terms }
import ./units { Name }

pub data ShedEntry is Json { key: Key, terms: format.Flat<Terms> }
pub data Config is Json { sheds: Map<Name, ShedEntry> }

pub fn load(file: Path) -> Config { settings.json_file<Config>(file) }
