// Has `stet prove` show that no index, sum or count in the tag modules can go out of range.
//
// The line below covers the modules that this file imports. It can't go in those modules, because
// their inline functions become part of an importer's code, whose release would then fail.

must only panic explicitly

import /tags { Tags }

fn main() { _ = Tags.new() }
