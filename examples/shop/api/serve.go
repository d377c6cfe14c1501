package api

import (
	"database/sql"
	"log/slog"
)

// Serve handles one request, and logs its error.
func Serve(db *sql.DB, cart string, items []string) {
	if err := Checkout(db, cart, items); err != nil {
		slog.Error("request failed", "err", err)
	}
}
