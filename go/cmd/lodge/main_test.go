package main

import (
	"errors"
	"strings"
	"testing"

	"rivertrips"
)

// printed returns what a run prints, and checks that it succeeds.
func printed(t *testing.T, args string) string {
	t.Helper()
	var out strings.Builder
	if err := run(strings.Fields(args), &out); err != nil {
		t.Errorf("lodge %s: %v", args, err)
	}
	return out.String()
}

func expectPrinted(t *testing.T, args string, wants ...string) {
	t.Helper()
	out := printed(t, args)
	for _, want := range wants {
		if !strings.Contains(out, want) {
			t.Errorf("lodge %s: wanted %q, but got\n%s", args, want, out)
		}
	}
}

// failure returns a run's error, and checks that it prints nothing.
func failure(t *testing.T, args string) error {
	t.Helper()
	var out strings.Builder
	err := run(strings.Fields(args), &out)
	if out.Len() > 0 {
		t.Errorf("lodge %s: got %v and %q", args, err, &out)
	}
	return err
}

func TestRequests(t *testing.T) {
	for args, want := range map[string]string{
		"-guests 5 -kg 20 -book": `1. Arara, trip 11: 0 guest-minutes of delay, 0 minutes longer
   07:00 lodge    pickup   party 1   4 aboard
   08:03 airstrip drop-off party 1   0 aboard
 + 08:39 village  pickup   party 100 5 aboard
 + 09:09 airstrip drop-off party 100 0 aboard
   09:30 airstrip pickup   party 2   6 aboard
   11:05 lodge    drop-off party 2   0 aboard
   11:10 lodge
Boto is ruled out:
   trip 21: seats short by 1
Tucano is ruled out:
   trip 31: seats short by 3
Booked party 100 on trip 11.
`,
		"-guests 5 -from lodge -to falls -ready 13:00 -by 17:00 -book": `Arara is ruled out:
   trip 11: can't get from landing 2 to 3
   trip 11: seats short by 1
   trip 12: can't get from landing 2 to 3
Boto is ruled out:
   trip 21: seats short by 1
Tucano is ruled out:
   trip 31: seats short by 3
`,
	} {
		if out := printed(t, args); out != want {
			t.Errorf("lodge %s: got\n%s", args, out)
		}
	}
}

func TestABadRequestIsAnError(t *testing.T) {
	if err := failure(t, "-guests 0"); !errors.Is(err, rivertrips.ErrInvalid) {
		t.Errorf("got %v", err)
	}
}

// Arara is tied up at the airstrip from 08:08 until 09:30.
func TestBeingReadySoonerDoesNotCostTheRide(t *testing.T) {
	for _, ready := range []string{"08:15", "08:25"} {
		expectPrinted(t, "-now 08:22 -from airstrip -to village -by 09:20 -book -ready "+ready,
			"+ 08:25 airstrip pickup", "+ 09:03 village  drop-off", "Booked party 100 on trip 11.")
	}
}

// At noon, the guests on a 14:00 flight fit into none of the day's trips.
func TestANoticeOrAChargeAsksForNewTrips(t *testing.T) {
	for terms, wants := range map[string][]string{
		"-notice 20m -charge 30m -book": {`1. Boto, new trip 50: 155 minutes long, 185 with the charge
   13:10 lodge    start
 + 14:02 airstrip pickup   party 100 2 aboard
 + 15:40 lodge    drop-off party 100 0 aboard
   15:45 lodge
Arara is ruled out:
`, `Tucano is ruled out:
   trip 31: already gone by
   new trip 50: baggage over by 5 kg
Booked party 100 on trip 50.
`},
		"-charge 0":  {"1. Boto, new trip 50: 155 minutes long, 155 with the charge\n"},
		"-notice 6h": {"Boto is ruled out:\n   trip 21: already gone by\n   new trip 50: no start is left\n"},
		"":           {"Boto is ruled out:\n   trip 21: already gone by\nTucano"},
	} {
		expectPrinted(t, "-now 12:00 -from airstrip -to lodge -ready 14:00 -by 16:00 "+terms, wants...)
	}
}

// Party 2 holds six of Arara's eight seats from the airstrip.
func TestCancellingComesBeforeTheRequest(t *testing.T) {
	for cancelling, want := range map[string]string{
		"":                    "Arara is ruled out:\n",
		"-cancel 2":           "Cancelled party 2.\n1. Arara, trip 11:",
		"-cancel 2 -cancel 3": "Cancelled party 2.\nCancelled party 3.\n1. Arara, trip 11:",
	} {
		args := "-guests 5 -from airstrip -to lodge -ready 09:30 -by 12:00 -book " + cancelling
		if out := printed(t, args); !strings.HasPrefix(out, want) {
			t.Errorf("lodge %s: wanted %q, but got\n%s", args, want, out)
		}
	}
}

func TestARefusedCancellationIsAnError(t *testing.T) {
	for args, want := range map[string]error{
		"-cancel 0":            rivertrips.ErrNotBooked,
		"-cancel 2 -now 08:09": rivertrips.ErrTooLate,
	} {
		if err := failure(t, args); !errors.Is(err, want) {
			t.Errorf("lodge %s: got %v", args, err)
		}
	}
}

// Party 3 is the only one on Boto's only trip.
func TestABoatWithNoTripsIsSaidToHaveNone(t *testing.T) {
	for args, reason := range map[string]string{
		"-cancel 3":                      "has no trips",
		"-cancel 3 -guests 9 -notice 0s": "new trip 50: seats short by 5",
	} {
		expectPrinted(t, args, "Boto is ruled out:\n   "+reason+"\nTucano")
	}
}
