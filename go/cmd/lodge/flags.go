package main

import (
	"errors"
	"flag"
	"fmt"
	"strconv"
	"time"

	"rivertrips"
)

// A request is what the flags ask for.
type request struct {
	now       time.Time
	cancelled []rivertrips.PartyID
	party     rivertrips.Party
	// It's nil unless new trips are wanted too.
	terms *rivertrips.Terms
	book  bool
}

// errFlags wraps an error that the flag package has already printed, with the usage.
var errFlags = errors.New("can't read the flags")

func readFlags(args []string) (request, error) {
	r := request{now: clock(6, 0), party: rivertrips.Party{
		ID:        100,
		Guests:    2,
		BaggageKg: 30,
		Pickup:    call(village, clock(7, 30), clock(11, 0)),
		Dropoff:   call(airstrip, time.Time{}, clock(11, 0)),
	}}
	terms := rivertrips.Terms{ID: 50, Sunrise: sunrise, Sunset: sunset, Home: lodge}

	flags := flag.NewFlagSet("lodge", flag.ContinueOnError)
	flags.Func("guests", "guests in the party (default 2)", setDecimal(&r.party.Guests))
	flags.Func("kg", "their baggage (default 30)", setDecimal(&r.party.BaggageKg))
	flags.Func("from", "airstrip, village, lodge or falls (default village)", setLanding(&r.party.Pickup.Landing))
	flags.Func("to", "the same (default airstrip)", setLanding(&r.party.Dropoff.Landing))
	flags.Func("ready", "earliest pickup (default 07:30)", setTime(&r.party.Pickup.Earliest))
	flags.Func("by", "latest drop-off (default 11:00)", setTime(&r.party.Dropoff.Latest))
	flags.Func("now", "the time of the request (default 06:00)", setTime(&r.now))
	flags.DurationVar(&terms.Notice, "notice", 0, "offer new trips too, with this much notice for the crew, such as 20m")
	flags.DurationVar(&terms.Charge, "charge", 0, "offer new trips too, with this call-out charge, such as 30m")
	flags.Func("cancel", "first cancel the party with this `id` (may be repeated)", addParty(&r.cancelled))
	flags.BoolVar(&r.book, "book", false, "book the best option")
	if err := flags.Parse(args); err != nil {
		return request{}, fmt.Errorf("%w: %w", errFlags, err)
	}
	if flags.NArg() > 0 {
		return request{}, fmt.Errorf("%q belongs to no flag", flags.Arg(0))
	}

	r.party.Pickup.Latest = r.party.Dropoff.Latest
	flags.Visit(func(f *flag.Flag) {
		if f.Name == "notice" || f.Name == "charge" {
			r.terms = &terms
		}
	})
	return r, nil
}

func addParty(ids *[]rivertrips.PartyID) func(string) error {
	return func(text string) error {
		id, err := strconv.ParseInt(text, 10, 64)
		*ids = append(*ids, rivertrips.PartyID(id))
		return err
	}
}

// setDecimal stands in for flag.IntVar, which would read 070 as octal.
func setDecimal(number *int) func(string) error {
	return func(text string) (err error) {
		*number, err = strconv.Atoi(text)
		return err
	}
}

func setLanding(landing *rivertrips.LandingID) func(string) error {
	return func(name string) (err error) {
		*landing, err = findLanding(name)
		return err
	}
}

func setTime(moment *time.Time) func(string) error {
	return func(text string) error {
		parsed, err := time.Parse("15:04", text)
		*moment = clock(parsed.Hour(), parsed.Minute())
		return err
	}
}
