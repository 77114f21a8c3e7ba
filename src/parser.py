"""The Python side of parser.stet."""
import io
from collections import defaultdict
from xml.etree import ElementTree

from stet import Malformed, Parsed

XSI_TYPE = "{http://www.w3.org/2001/XMLSchema-instance}type"


def expanded(name, uris_by_prefix):
    """Rewrites prefix:local as {uri}local. A name whose prefix isn't declared is left alone."""
    prefix, _, local = name.strip().rpartition(":")
    uris = uris_by_prefix.get(prefix)
    return f"{{{uris[-1]}}}{local}" if uris and uris[-1] else name


def elements_with_depths(xml):
    """Walks the document without recursion, so that it may nest to any depth."""
    found, depth = [], 0
    uris_by_prefix, open_prefixes = defaultdict(list), []
    events = ("start", "end", "start-ns", "end-ns")
    for event, item in ElementTree.iterparse(io.BytesIO(xml), events):
        if event == "start":
            # ElementTree expands the prefixes in names, but this value is a name too.
            if (type_name := item.get(XSI_TYPE)) is not None:
                item.set(XSI_TYPE, expanded(type_name, uris_by_prefix))
            found.append((item, depth))
            depth += 1
        elif event == "end":
            depth -= 1
        elif event == "start-ns":
            prefix, uri = item
            uris_by_prefix[prefix].append(uri)
            open_prefixes.append(prefix)
        else:
            uris_by_prefix[open_prefixes.pop()].pop()
    return found


def parse(xml: bytes) -> list[Parsed]:
    try:
        found = elements_with_depths(xml)
    except (ElementTree.ParseError, LookupError, ValueError) as error:
        # The last two are how ElementTree refuses an encoding.
        raise Malformed(str(error)) from error
    return [
        Parsed(depth, element.tag, element.items(), element.text or "", element.tail or "")
        for element, depth in found
    ]
