// Has `stet prove` show that a call with a valid position doesn't panic, either on purpose or
// because an index, a sum or a count is out of range. proved_types.stet makes each of those calls.
//
// The line below covers the modules that this file imports. It can't go in those modules, because
// their generic and inline functions become part of an importer's code, whose release would then
// fail.

must not panic

import /proved_types
import /tags { Tags }

fn main() { _ = Tags.new() }
