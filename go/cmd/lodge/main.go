// Command lodge fits a late party into a sample day at a lodge. Run it with -h for its flags.
package main

import (
	"flag"
	"fmt"
	"io"
	"os"
	"strconv"
	"time"

	"rivertrips"
)

func main() {
	if err := run(os.Args[1:], os.Stdout); err != nil {
		fmt.Fprintln(os.Stderr, "lodge:", err)
		os.Exit(1)
	}
}

func run(args []string, out io.Writer) error {
	now := clock(6, 0)
	party := rivertrips.Party{
		ID:        100,
		Guests:    2,
		BaggageKg: 30,
		Pickup:    call(village, clock(7, 30), clock(11, 0)),
		Dropoff:   call(airstrip, time.Time{}, clock(11, 0)),
	}
	terms := rivertrips.Terms{ID: 50, Sunrise: sunrise, Sunset: sunset, Home: lodge}
	var cancelled []rivertrips.PartyID

	flags := flag.NewFlagSet("lodge", flag.ExitOnError)
	flags.Func("guests", "guests in the party (default 2)", setDecimal(&party.Guests))
	flags.Func("kg", "their baggage (default 30)", setDecimal(&party.BaggageKg))
	flags.Func("from", "airstrip, village, lodge or falls (default village)", setLanding(&party.Pickup.Landing))
	flags.Func("to", "the same (default airstrip)", setLanding(&party.Dropoff.Landing))
	flags.Func("ready", "earliest pickup (default 07:30)", setTime(&party.Pickup.Earliest))
	flags.Func("by", "latest drop-off (default 11:00)", setTime(&party.Dropoff.Latest))
	flags.Func("now", "the time of the request (default 06:00)", setTime(&now))
	flags.DurationVar(&terms.Notice, "notice", 0, "offer new trips too, with this much notice for the crew, such as 20m")
	flags.DurationVar(&terms.Charge, "charge", 0, "offer new trips too, with this call-out charge, such as 30m")
	flags.Func("cancel", "first cancel the party with this `id` (may be repeated)", addParty(&cancelled))
	book := flags.Bool("book", false, "book the best option")
	flags.Parse(args)
	if flags.NArg() > 0 {
		return fmt.Errorf("%q belongs to no flag", flags.Arg(0))
	}
	party.Pickup.Latest = party.Dropoff.Latest
	hasTerms := false
	flags.Visit(func(f *flag.Flag) { hasTerms = hasTerms || f.Name == "notice" || f.Name == "charge" })

	planner := rivertrips.Planner{Zone: manaus, TravelTime: travelTime}
	boats := schedule()
	var err error
	for _, id := range cancelled {
		if boats, err = planner.Cancel(boats, id, now); err != nil {
			return fmt.Errorf("can't cancel party %d: %w", id, err)
		}
		fmt.Fprintf(out, "Cancelled party %d.\n", id)
	}

	var answer rivertrips.Answer
	if hasTerms {
		answer, err = planner.OptionsWithNewTrips(boats, party, terms, now)
	} else {
		answer, err = planner.Options(boats, party, now)
	}
	if err != nil {
		return err
	}
	printAnswer(out, answer)

	if *book && len(answer.Options) > 0 {
		best := answer.Options[0]
		// A real program would store the schedule that this returns.
		if _, err := planner.Book(boats, best, now); err != nil {
			return err
		}
		fmt.Fprintf(out, "Booked party %d on trip %d.\n", party.ID, best.Trip.ID)
	}
	return nil
}

func printAnswer(out io.Writer, answer rivertrips.Answer) {
	for n, option := range answer.Options {
		if option.NewTrip != nil {
			fmt.Fprintf(out, "%d. %s, new trip %d: %.0f minutes long, %.0f with the charge\n",
				n+1, boatNames[option.Boat], option.Trip.ID,
				option.Disruption.ExtraTime.Minutes(), option.Disruption.Total.Minutes())
			fmt.Fprintf(out, "   %s %-8s start\n", option.Trip.Starts.Format("15:04"), landings[option.Trip.Origin].name)
		} else {
			fmt.Fprintf(out, "%d. %s, trip %d: %.0f guest-minutes of delay, %.0f minutes longer\n",
				n+1, boatNames[option.Boat], option.Trip.ID,
				option.Disruption.GuestDelay.Minutes(), option.Disruption.ExtraTime.Minutes())
		}
		for at, stop := range option.Trip.Stops {
			mark, visit := " ", option.Visits[at]
			if at == option.PickupAt || at == option.DropoffAt {
				mark = "+"
			}
			fmt.Fprintf(out, " %s %s %-8s %-8v party %-3d %d aboard\n", mark, visit.Begins.Format("15:04"),
				landings[stop.Call().Landing].name, stop.Action, stop.Party.ID, visit.Load.Guests)
		}
		fmt.Fprintf(out, "   %s %s\n", option.Ends.Format("15:04"), landings[option.Trip.Destination].name)
	}

	for _, boat := range answer.RuledOut {
		fmt.Fprintf(out, "%s is ruled out:\n", boatNames[boat.Boat])
		for _, refusal := range boat.Refusals {
			for _, obstacle := range refusal.Obstacles {
				switch {
				case obstacle == rivertrips.NoTrips{}:
					fmt.Fprintf(out, "   %v\n", obstacle)
				case refusal.NewTrip:
					fmt.Fprintf(out, "   new trip %d: %v\n", refusal.Trip, obstacle)
				default:
					fmt.Fprintf(out, "   trip %d: %v\n", refusal.Trip, obstacle)
				}
			}
		}
	}
}

func addParty(ids *[]rivertrips.PartyID) func(string) error {
	return func(text string) error {
		id, err := strconv.ParseInt(text, 10, 64)
		*ids = append(*ids, rivertrips.PartyID(id))
		return err
	}
}

// setDecimal stands in for flag.IntVar, which would read 070 as octal.
func setDecimal(number *int) func(string) error {
	return func(text string) (err error) {
		*number, err = strconv.Atoi(text)
		return err
	}
}

func setLanding(landing *rivertrips.LandingID) func(string) error {
	return func(name string) (err error) {
		*landing, err = findLanding(name)
		return err
	}
}

func setTime(moment *time.Time) func(string) error {
	return func(text string) error {
		parsed, err := time.Parse("15:04", text)
		*moment = clock(parsed.Hour(), parsed.Minute())
		return err
	}
}
