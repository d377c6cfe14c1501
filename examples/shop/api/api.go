// Package api is the top of a small service to try the decoder on.
package api

import (
	"database/sql"
	"fmt"

	"example.com/shop/orders"
	"example.com/shop/stock"
)

func Checkout(db *sql.DB, cart string, items []string) error {
	service := orders.New(stock.Open(db))
	if err := service.Place(7, items); err != nil {
		return fmt.Errorf("checkout %s: %w", cart, err)
	}
	return nil
}
