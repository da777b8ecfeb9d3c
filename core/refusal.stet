// Says why a menu or an edit was refused, and where.

// `path` is a JSON Pointer (RFC 6901), such as "/dishes/3/price". It's empty for the whole text.
pub data Refusal { path: Text, reason: Reason }

pub table Reason      | message: Str {
  not_json            | "isn't valid JSON"
  too_deep            | "has a value that's nested more than 256 levels deep"
  huge_exponent       | "has an exponent of more than 18 digits"
  not_object          | "should be an object"
  repeated_name       | "appears twice in its object"
  unknown_field       | "isn't a field of the view"
  missing             | "is missing"
  not_list            | "should be a list"
  no_key              | "has no key"
  bad_key             | "is a key, so it should be a string or a number"
  repeated_key        | "is already the key of another item"
  filtered_out        | "wouldn't pass a filter, so its item would vanish from the view"
  key_is_hidden       | "is the key of an item that a filter hides"
  holds_hidden_items  | "can't be removed, because it holds items that a filter hides"
  loses_hidden_fields | "is like the key of a deleted item, whose hidden fields would be lost"
}

pub Refusal is Shown {
  fn text(self) -> Text {
    "{if @path.is_empty() { "the document" } else { @path }} {@reason.message}"
  }
}

// A refusal that only knows its byte offset. Finding the path takes another pass over the text, so
// that's left until something has gone wrong. `member` names a member that the object there lacks.
pub data Fault { at: Int, reason: Reason, member: Text? = none }
