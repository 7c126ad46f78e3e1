package rivertrips

import (
	"reflect"
	"testing"
	"time"
)

// A landing's id is how far upstream it is.
const airstrip, village, lodge LandingID = 0, 1, 3

var manaus = time.FixedZone("AMT", -4*60*60)

func clock(hour, minute int) time.Time { return time.Date(2027, 3, 1, hour, minute, 0, 0, manaus) }

// From one landing to the next takes 20 minutes down and 30 up, and a leg a minute more per guest.
func sampleTime(leg Leg) (time.Duration, error) {
	upstream := int(leg.To - leg.From)
	return time.Duration(max(upstream*30, -upstream*20)+leg.Load.Guests) * time.Minute, nil
}

var planner = Planner{Zone: manaus, TravelTime: sampleTime}

func party(id PartyID, guests int, from, to LandingID) Party {
	return Party{
		ID: id, Guests: guests, BaggageKg: 10 * guests,
		Pickup:  Call{Landing: from, Earliest: clock(6, 0), Latest: clock(8, 0), Takes: 5 * time.Minute},
		Dropoff: Call{Landing: to, Latest: clock(9, 0), Takes: 4 * time.Minute},
	}
}

// One boat takes two guests from the lodge to the airstrip, and comes back as far as the village.
func schedule() []Boat {
	ana := party(1, 2, lodge, airstrip)
	return []Boat{{ID: 7, Seats: 6, BaggageLimitKg: 100, Trips: []Trip{{
		ID: 70, Origin: lodge, Destination: village,
		Starts: clock(7, 0), Sunrise: clock(6, 0), Sunset: clock(18, 0),
		Stops: []Stop{{ana, Pickup}, {ana, Dropoff}},
	}}}}
}

var bo = party(2, 1, village, airstrip)

func ask(t *testing.T, p Planner, boats []Boat, riders Party) Answer {
	t.Helper()
	answer, err := p.Options(boats, riders, clock(6, 0))
	if err != nil {
		t.Fatal(err)
	}
	return answer
}

func expectEqual(t *testing.T, got, want any) {
	t.Helper()
	if !reflect.DeepEqual(got, want) {
		t.Errorf("\n got %+v\nwant %+v", got, want)
	}
}

func TestAnOptionHasTheWholeTimetable(t *testing.T) {
	late := bo
	late.Pickup.Earliest = clock(7, 50)
	trip := schedule()[0].Trips[0]
	trip.Stops = []Stop{trip.Stops[0], {late, Pickup}, trip.Stops[1], {late, Dropoff}}

	expectEqual(t, ask(t, planner, schedule(), late).Options, []Option{{
		Boat: 7, Trip: trip, PickupAt: 1, DropoffAt: 3,
		Visits: []Visit{
			{clock(7, 0), clock(7, 0), clock(7, 5), Load{2, 20}},
			{clock(7, 47), clock(7, 50), clock(7, 55), Load{3, 30}},
			{clock(8, 18), clock(8, 18), clock(8, 22), Load{1, 10}},
			{clock(8, 22), clock(8, 22), clock(8, 26), Load{0, 0}},
		},
		Ends: clock(8, 56),
		Disruption: Disruption{
			Total: 37 * time.Minute, GuestDelay: 22 * time.Minute,
			RideTime: 32 * time.Minute, ExtraTime: 15 * time.Minute,
		},
	}})
}

func TestAskingLeavesTheScheduleAlone(t *testing.T) {
	boats := schedule()
	option := ask(t, planner, boats, bo).Options[0]
	clear(option.Trip.Stops) // Nor does the answer share memory with it.
	expectEqual(t, boats, schedule())
}

func TestAnEmptySchedule(t *testing.T) {
	expectEqual(t, ask(t, planner, nil, bo), Answer{})
}
