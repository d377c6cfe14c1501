package orders

import "fmt"

type Stock interface {
	Reserve(sku string) error
}

type Service struct{ stock Stock }

func New(stock Stock) *Service { return &Service{stock} }

func (s *Service) Place(id int, items []string) error {
	for _, sku := range items {
		if err := s.stock.Reserve(sku); err != nil {
			return fmt.Errorf("place order %d: %w", id, err)
		}
	}
	return nil
}
