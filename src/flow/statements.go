package flow

import "go/ast"

// A body is a function whose statements are being read.
type body struct {
	*reader
	*function
}

func (r *reader) readBody(f *function, block *ast.BlockStmt) {
	b := &body{reader: r, function: f}
	ast.Inspect(block, func(node ast.Node) bool {
		if ret, ok := node.(*ast.ReturnStmt); ok && len(ret.Results) > 0 && len(f.results) > 0 {
			for i, value := range b.values(ret.Results, len(f.results)) {
				b.include(f.results[i], value)
			}
		}
		_, isLiteral := node.(*ast.FuncLit)
		return !isLiteral
	})
}
