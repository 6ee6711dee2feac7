package main

import (
	"strings"
	"testing"
)

// README.md shows this output.
const want = `Mon Jan 05 08:50  not enough history, so keep the servers as they are
Mon Jan 12 08:50  not enough history, so keep the servers as they are
Mon Jan 19 08:50  expect 139k requests (130k to 147k), so run 8 servers
Mon Jan 19 09:00  judged: spike
Mon Jan 26 08:50  expect 140k requests (133k to 147k), so run 8 servers
Mon Feb 02 08:50  expect 141k requests (128k to 154k), so run 8 servers
Mon Feb 09 08:50  expect 139k requests (133k to 146k), so run 8 servers
Wed Feb 11 00:00  judged: spike
Wed Feb 11 23:45  judged: new normal
Mon Feb 16 08:50  expect 282k requests (269k to 297k), so run 15 servers
`

func TestSevenWeeks(t *testing.T) {
	var out strings.Builder
	if err := run(&out); err != nil {
		t.Fatal(err)
	}
	if out.String() != want {
		t.Fatalf("got:\n%swant:\n%s", out.String(), want)
	}
}
