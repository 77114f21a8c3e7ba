import ./document { load, root }

fn digest(xml: Str) -> u64 { digests_of(load(xml))[root] }

expect digest(`<id id="0">1</id>`) != digest(`<id id="1">0</id>`)
expect digest(`<p a="0" b="1"/>`) != digest(`<p a="1" b="0"/>`)
expect digest(`<p><a/><b/></p>`) != digest(`<p><b/><a/></p>`)
expect digest(`<p><a/>x</p>`) != digest(`<p><a/></p>`)
