package main

import (
	"os/exec"
	"path/filepath"
	"strings"
	"testing"
)

func printed(t *testing.T, args string) string {
	t.Helper()
	var out strings.Builder
	if err := run(strings.Fields(args), &out); err != nil {
		t.Errorf("lodge %s: %v", args, err)
	}
	return out.String()
}

func expectSame(t *testing.T, args, plainArgs string) {
	t.Helper()
	if got, want := printed(t, args), printed(t, plainArgs); got != want {
		t.Errorf("lodge %s: got\n%swant\n%s", args, got, want)
	}
}

// A bad flag ends the process, so those are tried on the built command.
type command string

func build(t *testing.T) command {
	t.Helper()
	path := filepath.Join(t.TempDir(), "lodge")
	if out, err := exec.Command("go", "build", "-o", path, ".").CombinedOutput(); err != nil {
		t.Fatalf("%v\n%s", err, out)
	}
	return command(path)
}

// expectRefused checks that the command fails, names the word, and prints no answer.
func (c command) expectRefused(t *testing.T, word string, args ...string) {
	t.Helper()
	out, err := exec.Command(string(c), args...).Output()
	exit, failed := err.(*exec.ExitError)
	if !failed || len(out) > 0 || !strings.Contains(string(exit.Stderr), `"`+word+`"`) {
		t.Errorf("lodge %q: wanted an error for %q, but got %v and\n%s", args, word, err, out)
	}
}

func TestAMistypedPartyIsRefused(t *testing.T) {
	lodge := build(t)
	lodge.expectRefused(t, "0x10", "-kg", "0x10")
	lodge.expectRefused(t, "1_0", "-guests", "1_0")
	lodge.expectRefused(t, "2", "-cancel", "1", "2", "-guests", "8")
	lodge.expectRefused(t, "false", "-book", "false")
}

// Boto's limit is 60 kg.
func TestALeadingZeroIsNotOctal(t *testing.T) {
	const ride = " -guests 1 -from lodge -to village -ready 08:00 -book"
	expectSame(t, "-kg 070"+ride, "-kg 70"+ride)
	if out := printed(t, "-kg 070"+ride); strings.Contains(out, "Booked") {
		t.Errorf("got\n%s", out)
	}
	expectSame(t, "-guests 010", "-guests 10")
	expectSame(t, "-kg 080", "-kg 80")
}
