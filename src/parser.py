"""The Python side of parser.stet."""
import re
from collections import defaultdict
from xml.etree import ElementTree
from xml.parsers import expat

from stet import Malformed, Parsed

XSI_TYPE = "{http://www.w3.org/2001/XMLSchema-instance}type"
QUALIFIED_NAME = re.compile(r"(\s*)(?:([^\s:{}]+):)?([^\s:{}]+)(\s*)")
ENTITY_REFERENCE = re.compile(r"&([^#&;\s][^&;\s]*);")


def expanded(value, uris_by_prefix):
    """Rewrites prefix:local as {uri}local. A name whose prefix isn't declared is left alone."""
    name = QUALIFIED_NAME.fullmatch(value)
    if name is None:
        # It's put in no namespace if it could pass for a name that was rewritten.
        return "{}" + value if "{" in value else value
    before, prefix, local, after = name.groups("")
    uris = uris_by_prefix.get(prefix)
    return f"{before}{{{uris[-1]}}}{local}{after}" if uris and uris[-1] else value


def events_in(xml):
    """Feeds the document whole. With iterparse's small pieces, a long tag would be scanned again
    from its start for each of them."""
    parser = ElementTree.XMLPullParser(("start", "end", "start-ns", "end-ns"))
    parser.feed(xml)
    yield from parser.read_events()
    parser.close()
    yield from parser.read_events()


def elements_with_depths(xml):
    """Walks the document without recursion, so that it may nest to any depth."""
    found, depth = [], 0
    uris_by_prefix, open_prefixes = defaultdict(list), []
    for event, item in events_in(xml):
        if event == "start":
            # ElementTree expands the prefixes in names, but this value is a name too.
            if (type_name := item.get(XSI_TYPE)) is not None:
                item.set(XSI_TYPE, expanded(type_name, uris_by_prefix))
            found.append((item, depth))
            depth += 1
        elif event == "end":
            depth -= 1
        elif event == "start-ns":
            prefix, uri = item
            uris_by_prefix[prefix].append(uri)
            open_prefixes.append(prefix)
        else:
            uris_by_prefix[open_prefixes.pop()].pop()
    return found


class NoDoctype(Exception):
    """Stops a scan at the root element."""


def markup_and_entities(xml):
    """Returns a document's tags and its DTD's markup as they're written, and the text of each entity
    that it defines. That markup is the attribute lists, and the declarations that expat skips."""
    tags, dtd = [], []
    entities = dict.fromkeys(["amp", "apos", "gt", "lt", "quot"], "")
    scanner = expat.ParserCreate()

    def stop(*_):
        raise NoDoctype

    def go_on_to_the_end(*_):
        scanner.StartElementHandler = None

    def start_on_the_tags():
        scanner.DefaultHandlerExpand = tags.append

    def define(name, is_parameter, text, *_):
        if not is_parameter:
            entities[name] = text or ""

    scanner.StartElementHandler = stop
    scanner.StartDoctypeDeclHandler = go_on_to_the_end
    scanner.EndDoctypeDeclHandler = start_on_the_tags
    scanner.EntityDeclHandler = define
    # The default handler is given all that no other one takes.
    scanner.DefaultHandlerExpand = dtd.append
    for other in "CharacterData", "Comment", "ProcessingInstruction", "NotationDecl":
        setattr(scanner, f"{other}Handler", lambda *_: None)
    scanner.Parse(xml, True)
    return "".join(tags), "".join(dtd), entities


def refuse_undefined_entities(xml):
    """ElementTree drops one from an attribute without a word, if a DTD that it hasn't read might
    define it. Then "caf&eacute;" and "caf&egrave;" would be the same."""
    try:
        tags, dtd, entities = markup_and_entities(xml)
    except NoDoctype:
        return
    for markup, place in (tags, "an attribute"), (dtd, "the DTD"):
        pending, seen = ENTITY_REFERENCE.findall(markup), set()
        while pending:
            name = pending.pop()
            if name not in entities:
                raise Malformed(f"undefined entity &{name}; in {place}")
            if name not in seen:
                seen.add(name)
                pending += ENTITY_REFERENCE.findall(entities[name])


def parse(xml: bytes) -> list[Parsed]:
    try:
        found = elements_with_depths(xml)
        refuse_undefined_entities(xml)
    except (ElementTree.ParseError, expat.ExpatError, LookupError, ValueError) as error:
        # The last two are how ElementTree refuses an encoding.
        raise Malformed(str(error)) from error
    return [
        Parsed(depth, element.tag, element.items(), element.text or "", element.tail or "")
        for element, depth in found
    ]
