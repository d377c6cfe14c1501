package stock

import (
	"database/sql"
	"errors"
	"fmt"
)

var ErrSoldOut = errors.New("sold out")

type Warehouse struct{ db *sql.DB }

func Open(db *sql.DB) *Warehouse { return &Warehouse{db} }

func (w *Warehouse) Reserve(sku string) error {
	if err := w.take(sku); err != nil {
		return fmt.Errorf("reserve %q: %w", sku, err)
	}
	return nil
}

func (w *Warehouse) take(sku string) error {
	var left int
	err := w.db.QueryRow("SELECT take($1)", sku).Scan(&left)
	if err == nil && left < 0 {
		err = ErrSoldOut
	}
	if err != nil {
		return fmt.Errorf("update stock: %w", err)
	}
	return nil
}
