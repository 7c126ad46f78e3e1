package main

import (
	"fmt"
	"os/exec"
	"path/filepath"
	"slices"
	"strings"
	"testing"
)

func expectSame(t *testing.T, args, plainArgs string) {
	t.Helper()
	if got, want := printed(t, args), printed(t, plainArgs); got != want {
		t.Errorf("lodge %s: got\n%swant\n%s", args, got, want)
	}
}

// A command is the built program, which shows the exit status and what goes to standard error.
type command string

func build(t *testing.T) command {
	t.Helper()
	path := filepath.Join(t.TempDir(), "lodge")
	if out, err := exec.Command("go", "build", "-o", path, ".").CombinedOutput(); err != nil {
		t.Fatalf("%v\n%s", err, out)
	}
	return command(path)
}

// expectRefused checks that the command fails, names the word, and prints no answer.
func (c command) expectRefused(t *testing.T, word string, args ...string) {
	t.Helper()
	out, err := exec.Command(string(c), args...).Output()
	exit, failed := err.(*exec.ExitError)
	if !failed || len(out) > 0 || !strings.Contains(string(exit.Stderr), `"`+word+`"`) {
		t.Errorf("lodge %q: wanted an error for %q, but got %v and\n%s", args, word, err, out)
	}
}

func TestAMistypedPartyIsRefused(t *testing.T) {
	lodge := build(t)
	lodge.expectRefused(t, "0x10", "-kg", "0x10")
	lodge.expectRefused(t, "1_0", "-guests", "1_0")
	lodge.expectRefused(t, "2", "-cancel", "1", "2", "-guests", "8")
	lodge.expectRefused(t, "false", "-book", "false")
}

// Boto's limit is 60 kg.
func TestALeadingZeroIsNotOctal(t *testing.T) {
	const ride = " -guests 1 -from lodge -to village -ready 08:00 -book"
	expectSame(t, "-kg 070"+ride, "-kg 70"+ride)
	if out := printed(t, "-kg 070"+ride); strings.Contains(out, "Booked") {
		t.Errorf("got\n%s", out)
	}
	expectSame(t, "-guests 010", "-guests 10")
	expectSame(t, "-kg 080", "-kg 80")
}

func TestANumberMayHaveASign(t *testing.T) { expectSame(t, "-kg +70", "-kg 70") }

// Each of these is too much for every boat, so the refusals show just what was read.
func TestEveryNumberIsReadAsDecimal(t *testing.T) {
	for _, zeros := range []string{"", "0", "000"} {
		for n := 10; n < 100; n++ {
			for args, want := range map[string]string{
				fmt.Sprintf("-guests %s%d", zeros, n): fmt.Sprintf("trip 31: seats short by %d\n", n-2),
				fmt.Sprintf("-kg %s2%d", zeros, n):    fmt.Sprintf("trip 31: baggage over by %d kg\n", 200+n-25),
			} {
				expectPrinted(t, args, want)
			}
		}

		expectSame(t, "-cancel "+zeros+"2", "-cancel 2")
		if err := failure(t, "-cancel "+zeros+"10"); !strings.Contains(fmt.Sprint(err), "party 10:") {
			t.Errorf("lodge -cancel %s10: got %v", zeros, err)
		}
	}
}

func TestNoOtherFormOfNumberIsTaken(t *testing.T) {
	lodge := build(t)
	for _, flag := range []string{"-guests", "-kg", "-cancel"} {
		for _, form := range []string{
			"0x2", "0X2", "0o2", "0b10", "0_2", "2.0", "2e0", "2,0", "2kg", " 2", "two", "٢", "", "18446744073709551618",
		} {
			lodge.expectRefused(t, form, "-cancel", "1", "-book", flag, form)
			lodge.expectRefused(t, form, "-cancel", "1", "-book", flag+"="+form)
		}
	}
}

func TestAStrayWordIsRefusedWhereverItIs(t *testing.T) {
	lodge := build(t)
	flags := []string{"-cancel 1", "-book", "-guests 1", "-kg=20", "-from village", "-ready 08:00", "-notice 20m"}
	for at := range len(flags) + 1 {
		before, after := strings.Fields(strings.Join(flags[:at], " ")), strings.Fields(strings.Join(flags[at:], " "))
		for _, word := range []string{"2", "true", "kg", "-", ""} {
			lodge.expectRefused(t, word, slices.Concat(before, []string{word}, after)...)
		}
		if len(after) > 0 {
			lodge.expectRefused(t, after[0], slices.Concat(before, []string{"--"}, after)...)
		}
	}
}

func TestExitStatus(t *testing.T) {
	lodge := build(t)
	for _, want := range []struct {
		args           string
		status         int
		out, complaint string
	}{
		{"-h", 0, "", "Usage of lodge:\n"},
		{"-kg -1", 1, "", "lodge: party 100: BaggageKg is out of range: invalid input\n"},
		{"-book false", 1, "", "lodge: \"false\" belongs to no flag\n"},
		{"-cancel 2 -cancel 2", 1, "Cancelled party 2.\n", "lodge: can't cancel party 2: no party has that id\n"},
		{"-from moon", 2, "", `invalid value "moon" for flag -from`},
		{"-kg 0x10", 2, "", `invalid value "0x10" for flag -kg`},
	} {
		var out, complaints strings.Builder
		process := exec.Command(string(lodge), strings.Fields(want.args)...)
		process.Stdout, process.Stderr = &out, &complaints
		err := process.Run()
		if process.ProcessState.ExitCode() != want.status || out.String() != want.out ||
			!strings.HasPrefix(complaints.String(), want.complaint) || strings.Count(complaints.String(), want.complaint) != 1 {
			t.Errorf("lodge %s: got %v, %q and %q", want.args, err, &out, &complaints)
		}
	}
}
