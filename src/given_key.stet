// A key that the user named with --key. The code calls it given, since "named" is for named fields.

// With no uri, it matches in any namespace. An empty one stands for no namespace.
pub data Name { uri: Text? = none, local: Text }

// As in [@name="sku"].
pub data Test { attribute: Name, value: Text }

pub data Step { element: Name, test: Test? = none }

// A path down from a record. With no attribute, it ends at an element's text.
pub data Part { steps: List<Step> = [], attribute: Name? = none }

pub data GivenKey { written: Text, parent: Step, record: Name, parts: List<Part> }
