// Only data from the first release has people who share a name, so this uses a fake server.
import test_server { TestRequest, TestResponse }
import test_tabs { css, open_tab }
import ./app { json }

type OldHousehold {}

OldHousehold is Server {
  fn handle(edit self, request: TestRequest) -> TestResponse? {
    match request.path.cut('?').0 {
      "/_calls/account/me" =>
        json(200, `{"name": "dad", "is_organizer": true, "is_answerer": false}`)
      "/_calls/people/list" =>
        json(200, "[{person("dad", true)}, {person("Mum", false)}, {person("Dad.", true)}]")
      else => TestResponse { status: 404 }
    }
  }
}

fn person(name: Str, shares_name: Bool) -> Text {
  """
    \{"id": "{name}", "name": "{name}", "email": "", "role": "member", "is_answerer": false,
      "is_invited": false, "is_disabled": false, "shares_name": {shares_name}, "may_change": true}
    """
}

test "people who share a name are marked" with test_tabs, Server = OldHousehold {} {
  expect open_tab("/people").texts(css(".people p"))
    == ["dad Same name as someone else", "Mum", "Dad. Same name as someone else"]
}
