import json { Json }
import ./paging { Paging }

data Filter is http.Query { flag: Text?, crew: Int = 1 }
data Note is Json { text: Text }

test "a route takes the fields of each of its query records, and no others" {
  expect inputs_of<(Text, Filter, Paging)>().query_fields == ["flag", "crew", "cursor", "limit"]
  expect inputs_of<(Text, Note)>().query_fields == []
}

test "a route takes a body only if a parameter is read from one" {
  expect inputs_of<(Text, Note)>().has_body
  expect not inputs_of<(Text, Filter)>().has_body
}
