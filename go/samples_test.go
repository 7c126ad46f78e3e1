// The rivers, parties and schedules that the tests of more than one file share.

package rivertrips

import "time"

// A landing's id is how far upstream it is.
const airstrip, village, lodge LandingID = 0, 1, 3

var manaus = time.FixedZone("AMT", -4*60*60)

func clock(hour, minute int) time.Time { return time.Date(2027, 3, 1, hour, minute, 0, 0, manaus) }

// A tick is the least time that the library counts.
const tick = time.Microsecond

func onRiver(travelTime func(Leg) (time.Duration, error)) Planner {
	return Planner{Zone: manaus, TravelTime: travelTime}
}

// From one landing to the next takes 20 minutes down and 30 up, and a leg a minute more per guest.
func sampleTime(leg Leg) (time.Duration, error) {
	upstream := int(leg.To - leg.From)
	return time.Duration(max(upstream*30, -upstream*20)+leg.Load.Guests) * time.Minute, nil
}

var planner = Planner{Zone: manaus, TravelTime: sampleTime}

// Either way and with any load, the lodge is 60 minutes from the airstrip and 40 from the village,
// and the airstrip is 20 from the village.
var steadyRiver = onRiver(func(leg Leg) (time.Duration, error) {
	return time.Duration(max(leg.To-leg.From, leg.From-leg.To)) * 20 * time.Minute, nil
})

// exceptFor is the steady river, with another answer for some of its legs.
func exceptFor(isOdd func(Leg) bool, takes time.Duration, err error) Planner {
	return onRiver(func(leg Leg) (time.Duration, error) {
		if isOdd(leg) {
			return takes, err
		}
		return steadyRiver.TravelTime(leg)
	})
}

func callAt(landing LandingID, earliest, latest time.Time) Call {
	return Call{Landing: landing, Earliest: earliest, Latest: latest, Takes: 5 * time.Minute}
}

func party(id PartyID, guests int, from, to LandingID) Party {
	return Party{
		ID: id, Guests: guests, BaggageKg: 10 * guests,
		Pickup:  Call{Landing: from, Earliest: clock(6, 0), Latest: clock(8, 0), Takes: 5 * time.Minute},
		Dropoff: Call{Landing: to, Latest: clock(9, 0), Takes: 4 * time.Minute},
	}
}

var bo = party(2, 1, village, airstrip)

// anyDay is a party whose windows suit every trip this week.
func anyDay(id PartyID) Party {
	call := Call{Landing: lodge, Latest: clock(7*24, 0)}
	return Party{ID: id, Guests: 1, Pickup: call, Dropoff: call}
}

// The only party that the boat has, in newCallOut and meetingTheFlight.
var flight = Party{ID: 1, Guests: 4, BaggageKg: 70,
	Pickup: callAt(airstrip, clock(9, 30), clock(10, 0)), Dropoff: callAt(lodge, time.Time{}, clock(12, 0))}

// They're at the airstrip while a boat waits there for the 9:30 flight.
var bystanders = Party{ID: 2, Guests: 2, BaggageKg: 30,
	Pickup: callAt(airstrip, clock(8, 15), clock(8, 45)), Dropoff: callAt(village, time.Time{}, clock(9, 20))}

// The parties of busyDay, in the order that they travel.
var (
	departing = Party{ID: 1, Guests: 4, BaggageKg: 70,
		Pickup: callAt(lodge, clock(7, 0), clock(7, 30)), Dropoff: callAt(airstrip, time.Time{}, clock(9, 0))}
	arriving = Party{ID: 2, Guests: 6, BaggageKg: 110,
		Pickup: callAt(airstrip, clock(9, 30), clock(10, 0)), Dropoff: callAt(lodge, time.Time{}, clock(12, 0))}
	arrivingAtTwo = Party{ID: 3, Guests: 2, BaggageKg: 30,
		Pickup: callAt(airstrip, clock(14, 0), clock(14, 30)), Dropoff: callAt(lodge, time.Time{}, clock(17, 0))}
	villageBound = Party{ID: 4, Guests: 2, BaggageKg: 30,
		Pickup: callAt(lodge, clock(16, 0), clock(16, 15)), Dropoff: callAt(village, time.Time{}, clock(17, 30))}
)

// idle is a trip with no stops.
func idle(id TripID, at LandingID, hour int) Trip {
	return Trip{ID: id, Origin: at, Destination: at, Starts: clock(hour, 0), Sunrise: clock(6, 0), Sunset: clock(18, 0)}
}

// fromLodge is a trip that carries the parties one after another.
func fromLodge(id TripID, hour int, to LandingID, parties ...Party) Trip {
	trip := idle(id, lodge, hour)
	trip.Destination = to
	for _, riders := range parties {
		trip.Stops = append(trip.Stops, Stop{riders, Pickup}, Stop{riders, Dropoff})
	}
	return trip
}

func lyingAt(landing LandingID) *LandingID { return &landing }

// One boat takes two guests from the lodge to the airstrip, and comes back as far as the village.
func schedule() []Boat {
	ana := party(1, 2, lodge, airstrip)
	return []Boat{{ID: 7, Seats: 6, BaggageLimitKg: 100, Trips: []Trip{{
		ID: 70, Origin: lodge, Destination: village,
		Starts: clock(7, 0), Sunrise: clock(6, 0), Sunset: clock(18, 0),
		Stops: []Stop{{ana, Pickup}, {ana, Dropoff}},
	}}}}
}

// On the steady river, boat 1 is at the airstrip from 8:05, and back at 10:40. Boat 2 makes a round
// trip at 13:00, and goes to the village at 16:00.
func busyDay() []Boat {
	return []Boat{
		{ID: 1, Seats: 8, BaggageLimitKg: 160, Trips: []Trip{morningTrip()}},
		{ID: 2, Seats: 4, BaggageLimitKg: 80, Trips: []Trip{
			fromLodge(21, 13, lodge, arrivingAtTwo), fromLodge(22, 16, village, villageBound)}},
	}
}

func morningTrip() Trip   { return fromLodge(11, 7, lodge, departing, arriving) }
func afternoonTrip() Trip { return idle(12, lodge, 14) }

// afternoonRide is a request to go from the lodge to the village at 14:00, on a boat with these trips.
func afternoonRide(trips ...Trip) request {
	riders := Party{ID: 8, Guests: 2, BaggageKg: 30,
		Pickup: callAt(lodge, clock(14, 0), clock(14, 30)), Dropoff: callAt(village, time.Time{}, clock(16, 0))}
	return newRequest(steadyRiver, []Boat{{ID: 1, Seats: 8, BaggageLimitKg: 160, Trips: trips}}, riders)
}

// villageTerms have no charge, and the village as home.
func villageTerms() *Terms {
	return &Terms{ID: 50, Sunrise: clock(6, 0), Sunset: clock(18, 0), Notice: 20 * time.Minute, Home: village}
}

// newCallOut is a request with terms, made at noon for guests on a 14:00 flight. Boat 1 has been back
// at the lodge since 10:40, and boat 2 has no trips.
func newCallOut() request {
	morning := idle(11, lodge, 7)
	morning.Stops = []Stop{{flight, Pickup}, {flight, Dropoff}}
	return request{
		planner: steadyRiver,
		boats: []Boat{
			{ID: 1, Seats: 8, BaggageLimitKg: 160, Trips: []Trip{morning}},
			{ID: 2, Seats: 4, BaggageLimitKg: 80},
		},
		riders: Party{ID: 2, Guests: 2, BaggageKg: 30,
			Pickup: callAt(airstrip, clock(14, 0), clock(14, 30)), Dropoff: callAt(lodge, time.Time{}, clock(17, 0))},
		terms: &Terms{ID: 50, Sunrise: clock(6, 0), Sunset: clock(18, 0),
			Notice: 20 * time.Minute, Charge: 30 * time.Minute, Home: lodge},
		now: clock(12, 0),
	}
}

var noTrips = Refusal{Obstacles: []Obstacle{NoTrips{}}}

var goneBy = Refusal{Trip: 11, Obstacles: []Obstacle{Passed{}}}

func noNewTrip(obstacles ...Obstacle) Refusal {
	return Refusal{Trip: 50, NewTrip: true, Obstacles: obstacles}
}

func bothRuledOut(obstacle Obstacle) Answer {
	return Answer{RuledOut: []RuledOut{{1, []Refusal{goneBy, noNewTrip(obstacle)}}, {2, []Refusal{noNewTrip(obstacle)}}}}
}
