package basket_test

import "testing"

// skipIfShort begins each test of a large shop or a crowd. Together they take minutes under the race
// detector, so test/builds.sh leaves them out of that run by -short, and slow/race.sh has them.
func skipIfShort(t *testing.T) {
	t.Helper()
	if testing.Short() {
		t.Skip("it's slow under the race detector")
	}
}
