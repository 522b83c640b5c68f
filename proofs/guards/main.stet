// Has `stet prove` show that no index, sum or count in the package can go out of range, so that a
// call with a valid position doesn't panic. proved_types.stet makes each of those calls.
//
// The line below covers the modules that this file imports. It can't go in those modules, because
// their generic and inline functions become part of an importer's code, whose release would then
// fail.

must only panic explicitly

import /proved_types
import /tags { Tags }

fn main() { _ = Tags.new() }
