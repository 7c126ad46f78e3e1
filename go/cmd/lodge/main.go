// Command lodge fits a late party into a sample day at a lodge. Run it with -h for its flags.
package main

import (
	"errors"
	"flag"
	"fmt"
	"io"
	"os"

	"rivertrips"
)

func main() {
	switch err := run(os.Args[1:], os.Stdout); {
	case err == nil, errors.Is(err, flag.ErrHelp):
	case errors.Is(err, errFlags):
		os.Exit(2)
	default:
		fmt.Fprintln(os.Stderr, "lodge:", err)
		os.Exit(1)
	}
}

func run(args []string, out io.Writer) error {
	r, err := readFlags(args)
	if err != nil {
		return err
	}

	boats, err := cancel(out, schedule(), r)
	if err != nil {
		return err
	}

	answer, err := ask(boats, r)
	if err != nil {
		return err
	}
	printAnswer(out, answer)

	if r.book && len(answer.Options) > 0 {
		return book(out, boats, answer.Options[0], r)
	}
	return nil
}

// cancel returns the schedule without the parties that the request cancels.
func cancel(out io.Writer, boats []rivertrips.Boat, r request) ([]rivertrips.Boat, error) {
	for _, id := range r.cancelled {
		remaining, err := planner.Cancel(boats, id, r.now)
		if err != nil {
			return nil, fmt.Errorf("can't cancel party %d: %w", id, err)
		}
		fmt.Fprintf(out, "Cancelled party %d.\n", id)
		boats = remaining
	}
	return boats, nil
}

func ask(boats []rivertrips.Boat, r request) (rivertrips.Answer, error) {
	if r.terms == nil {
		return planner.Options(boats, r.party, r.now)
	}
	return planner.OptionsWithNewTrips(boats, r.party, *r.terms, r.now)
}

func book(out io.Writer, boats []rivertrips.Boat, option rivertrips.Option, r request) error {
	// A real program would store the schedule that this returns.
	if _, err := planner.Book(boats, option, r.now); err != nil {
		return err
	}
	fmt.Fprintf(out, "Booked party %d on trip %d.\n", r.party.ID, option.Trip.ID)
	return nil
}

func printAnswer(out io.Writer, answer rivertrips.Answer) {
	for n, option := range answer.Options {
		if option.NewTrip != nil {
			fmt.Fprintf(out, "%d. %s, new trip %d: %.0f minutes long, %.0f with the charge\n",
				n+1, boatNames[option.Boat], option.Trip.ID,
				option.Disruption.ExtraTime.Minutes(), option.Disruption.Total.Minutes())
			fmt.Fprintf(out, "   %s %-8s start\n", option.Trip.Starts.Format("15:04"), landings[option.Trip.Origin].name)
		} else {
			fmt.Fprintf(out, "%d. %s, trip %d: %.0f guest-minutes of delay, %.0f minutes longer\n",
				n+1, boatNames[option.Boat], option.Trip.ID,
				option.Disruption.GuestDelay.Minutes(), option.Disruption.ExtraTime.Minutes())
		}
		for at, stop := range option.Trip.Stops {
			mark, visit := " ", option.Visits[at]
			if at == option.PickupAt || at == option.DropoffAt {
				mark = "+"
			}
			fmt.Fprintf(out, " %s %s %-8s %-8v party %-3d %d aboard\n", mark, visit.Begins.Format("15:04"),
				landings[stop.Call().Landing].name, stop.Action, stop.Party.ID, visit.Load.Guests)
		}
		fmt.Fprintf(out, "   %s %s\n", option.Ends.Format("15:04"), landings[option.Trip.Destination].name)
	}

	for _, boat := range answer.RuledOut {
		fmt.Fprintf(out, "%s is ruled out:\n", boatNames[boat.Boat])
		for _, refusal := range boat.Refusals {
			for _, obstacle := range refusal.Obstacles {
				switch {
				case obstacle == rivertrips.NoTrips{}:
					fmt.Fprintf(out, "   %v\n", obstacle)
				case refusal.NewTrip:
					fmt.Fprintf(out, "   new trip %d: %v\n", refusal.Trip, obstacle)
				default:
					fmt.Fprintf(out, "   trip %d: %v\n", refusal.Trip, obstacle)
				}
			}
		}
	}
}
