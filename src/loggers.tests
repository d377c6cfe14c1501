// The calls of each logging library, and the ways to get hold of a logger.
import ./service { log_chains, log_report_of, logging_file }

// A file whose function F has this body, and a logger l of this type.
fn using(logger: Str, body: Str, declarations: Str = "") -> Text {
  logging_file(
    "func F(l {logger}, s string, ctx context.Context) \{ err := a(); {body} }\n{declarations}"
  )
}

// Checks that a file logs the message "no", with the error of a() under "error" and under no other
// key.
fn expect_logged(file: Str) {
  expect log_chains(file, "msg=no error=a") == ["F# F>a a!"]
  expect log_chains(file, "msg=no") == ["F#"]
  expect log_chains(file, "msg=no error=b") == ["b!"]
  expect log_chains(file, each("msg=no err=a", "msg=on error=a", "error=a")) == ["a!"]
}

test "slog's calls are known, on the package and on a logger" {
  call = each(
    `$.Error("no", "error", err)`,
    `$.Warn("no", "id", "error", "undo", b(), "error", err.Error())`,
    `$.Info("no", slog.Int("n", 1), "error", err)`,
    `$.DebugContext(ctx, "no", slog.Any("error", err), slog.Any("undo", b()))`,
    `$.Log(ctx, slog.LevelError, "no", slog.String("error", err.Error()))`,
    `$.LogAttrs(ctx, slog.LevelError, "no", slog.Any("error", err))`,
    `$.With("error", err).With("id", s).Error("no")`,
    `$.With("error", err).WithGroup("g").Error("no", "error", b())`,
    `$.Error("no", slog.Group("g", "error", b()), "error", err)`,
    `m := $.With(slog.Any("error", err)); err = b(); m.Error("no")`,
    `const key = "error"; $.Error("n" + "o", key, err)`,
    `args := []any{"id", s}; if err != nil { args = append(args, "error", err) }; $.Error("no", args...)`,
    `$.Error("no", attr(err)); $.Error("other", attr(b()))`,
  )

  file = using(
    "*slog.Logger",
    call.replace("$", each("slog", "l")),
    `func attr(err error) slog.Attr { return slog.Any("error", err) }`,
  )

  expect_logged(file)
}

test "zap's calls are known" {
  body = each(
    `l.Error("no", zap.Error(err))`,
    `zap.L().DPanic("no", zap.String("id", s), zap.NamedError("undo", b()), zap.Any("error", err))`,
    `l.Log(zap.InfoLevel, "no", zap.String("error", err.Error()))`,
    `l.With(zap.NamedError("error", err)).Named("x").Warn("no")`,
    `l.Error("no", zap.Error(err), zap.Namespace("g"), zap.Error(b()))`,
    `l.Sugar().Errorw("no", "error", err)`,
    `zap.S().Infow("no", "id", s, zap.Error(err))`,
    `l.Sugar().With("error", err).Errorf("no")`,
    `x := l.Sugar(); x.With(zap.Error(err)).Error("n", "o")`,
    `zap.S().Desugar().Error("no", zap.Error(err))`,
    `x, _ := zap.NewProduction(); x.Fatal("no", zap.Error(err))`,
    `lib.Extract(ctx).Error("no", zap.Error(err))`,
  )

  expect_logged(using("*zap.Logger", body))
}

test "logrus's calls are known, on the package and on a logger" {
  call = each(
    `$.WithError(err).Error("no")`,
    `$.WithField("error", err.Error()).WithField("undo", b()).Warningf("no")`,
    `$.WithField(logrus.ErrorKey, err).WithContext(ctx).Infoln("no")`,
    `$.WithFields(logrus.Fields{"undo": b(), "error": err}).Trace("n", "o")`,
    `const key = "error"; $.WithFields(logrus.Fields{key: err}).Log(logrus.InfoLevel, "no")`,
    `$.WithFields(map[string]interface{}{"error": err}).Print("no")`,
    `f := logrus.Fields{"id": s}; f["error"] = err; $.WithFields(f).Error("no")`,
    `x := $.WithError(err); x.Logf(logrus.InfoLevel, "no")`,
  )

  expect_logged(
    using("logrus.FieldLogger", call.replace("$", each("logrus", "l", "lib.From(ctx)")))
  )
}

test "zerolog's calls are known, on the package and on a logger" {
  call = each(
    `$.Error().Err(err).Msg("no")`,
    `$.Err(err).Int("n", 1).Msgf("no")`,
    `$.Warn().AnErr("undo", b()).Str("error", err.Error()).Stack().Msg("no")`,
    `$.WithLevel(zerolog.InfoLevel).Interface("error", err).Msg("no")`,
    `$.Log().Dict("g", zerolog.Dict().Err(b())).AnErr("error", err).Msg("no")`,
    `$.Info().Fields(map[string]any{"error": err}).Msg("no")`,
    `x := $.With().Err(err).Logger(); x.Error().Msg("no")`,
    `x := $.Error(); if err != nil { x = x.Err(err) }; x.Msg("no")`,
  )

  expect_logged(using("zerolog.Logger", call.replace("$", each("zlog", "l", "zlog.Ctx(ctx)"))))
}

test "an event is known by its level, whatever its logger is from" {
  expect_logged(using("int", `lib.From(ctx).Error().Err(err).Msg("no")`))
}

test "some loggers print their arguments into the message" {
  (logger, body) = each(
    ("*logrus.Entry", `l.Error("no: ", err)`),
    ("*logrus.Logger", `l.Errorln("no:", err)`),
    ("struct\{ *logrus.Entry }", `l.Entry.Error("no: ", err)`),
    ("*zap.SugaredLogger", `l.Warn("no: ", err)`),
    ("*zap.SugaredLogger", `l.Errorf("no: %v", err)`),
    ("*zap.Logger", `zap.NewStdLog(l).Fatal("no: ", err)`),
    ("*zap.Logger", `l.Error(fmt.Sprintf("no: %v", err))`),
    ("*zerolog.Logger", `l.Error().Msgf("no: %v", err)`),
    ("*zerolog.Logger", `l.Print("no: ", err)`),
    ("*lib.App", `l.Logger().Error("no: ", err)`),
  )

  expect log_chains(using(logger, body), "no: a") == ["F# F>a a!"]
}

test "a call that only makes a field or an event writes no line" {
  body = each(`_ = zap.Error(errors.New("no"))`, `zlog.Err(errors.New("no")).Send()`)
  expect log_chains(using("int", body), "no") == []
}

test "zap and zerolog write nothing for a nil error" {
  body = each(`zap.L().Error("no", zap.Error(err))`, `zlog.Err(err).Msg("no")`)
  expect log_chains(using("int", body), "msg=no error=<nil>") == []
}

test "an error in a group isn't the line's" {
  body = each(
    `l.WithGroup("g").Error("no", "err", err)`,
    `g := l.WithGroup("g").With("err", err); g.Error("no")`,
  )

  expect log_chains(using("*slog.Logger", body), "msg=no err=a") == ["a!"]
}

test "a key that can't be followed may be the line's, if it has an error" {
  expect log_chains(using("int", `slog.Error("no", s, err, s, s)`), "msg=no err=a") == ["F# F>a a!"]
}

test "whatever else is under the key has to fit too" {
  (value, fitting, other) = each((`"x"`, "x", "y"), (`len(s)`, "1", "y"), (`err`, "<nil>", "y"))
  file = using("int", `slog.Error("no", "err", VALUE)`.replace("VALUE", value))
  expect log_chains(file, "msg=no err={fitting}").size == 1
  expect log_chains(file, "msg=no err={other}") == []
}

const holders = `
  type Server struct{ out *slog.Logger; all map[string]*slog.Logger }
  type Embedding struct{ sync.Mutex; *slog.Logger }
  type Outer struct{ Embedding }
  type Alias = slog.Logger
  type Logger interface{ Error(msg string, args ...any) }
  type Quiet struct{}
  func (Quiet) Error(msg string, args ...any) {}
  var global, _ = slog.New(nil), Logger(slog.Default())
  var Fail = slog.Error
  func get() *slog.Logger { return global }
  func open() (n int, out *slog.Logger) { return }
  `

test "a logger is known by how it's declared, or else by its name or its fields" {
  (logger, start) = each(
    ("*Server", `l.out.Error(`),
    ("*Server", `l.all[s].Error(`),
    ("*Server", `for _, x := range []*slog.Logger{l.out} { x.Error(`),
    ("Embedding", `l.Error(`),
    ("*Outer", `l.With("id", s).Error(`),
    ("*Alias", `l.Error(`),
    ("Logger", `l.Error(`),
    ("int", `global.Error(`),
    ("int", `Fail(`),
    ("int", `get().Error(`),
    ("int", `e := get(); errOut := e; errOut.Error(`),
    ("int", `slog.Default().Error(`),
    ("int", `_, x := open(); x.Error(`),
    ("int", `x := ctx.Value(s).(*slog.Logger); x.Error(`),
    ("*lib.App", `l.Logger().With("id", s).Error(`),
    ("int", `logger := lib.From(ctx); logger.Error(`),
    ("int", `lib.From(ctx).Error("no", slog.Any("error", err)); lib.Drop(`),
  )

  end = if start.contains("range") { " }" } else { "" }
  expect_logged(using(logger, `START"no", "error", err)`.replace("START", start) + end, holders))
}

test "the log package's calls are known on a logger" {
  body = each(
    `l.Printf("no: %v", err)`,
    `l.Output(2, "no: " + err.Error())`,
    `log.Default().Fatal("no: ", err)`,
  )
  expect log_chains(using("*log.Logger", body), "no: a") == ["F# F>a a!"]
}

test "a call with too few arguments, or with odd ones, is read without harm" {
  call = each(
    "Print",
    "Printf",
    "Error",
    "Errorw",
    "Log",
    "LogAttrs",
    "Output",
    "With",
    "WithField",
    "Err",
    "Msg",
  )
  calls = ["", "s", "nil, nil", "two()", "all...", "s, all...", "func() \{}"].flat_map(
    arguments => {
      ["log", "slog", "zap.S()", "logrus", "zlog.Error()", "l"].map(
        logger => "if s == s \{ {logger}.{call}({arguments}) }"
      )
    }
  )

  declarations =
    `var all []any; func two() (string, error); type Logger interface{ Error(string, error) }`
  expect log_chains(using("Logger", calls.join("; "), declarations), "msg=no err=a") == ["a!"]
}

test "other calls with such names don't log" {
  (logger, body) = each(
    ("*testing.T", `l.Error("no"); l.Errorf("no"); l.Log("no")`),
    ("*lib.Logger", `logger := l; logger.Error("no")`),
    ("http.ResponseWriter", `http.Error(l, "no", 500); fmt.Print("no"); _ = fmt.Errorf("no")`),
    ("int", `lib.Error("no"); lib.Catalog().Error("no"); lib.Info("no")`),
    ("Quiet", `log := l; log.Error("no")`),
    ("OwnLog", `l = Own{}; l.Info("no")`),
  )

  own = `; type OwnLog interface{ Info(string) }; type Own struct{}; func (Own) Info(string) {}`
  expect log_chains(using(logger, body, holders + own), "no") == []
}

test "a helper may write out its slog.Attr" {
  file = `
    package p
    import ("errors"; "log/slog")
    func Err(err error) slog.Attr { return slog.Attr{Key: "error", Value: slog.StringValue(err.Error())} }
    func write() error { return errors.New("disk is full") }
    func Save(l *slog.Logger) { l.Error("save failed", Err(write())) }
    `

  expect log_report_of(file, `level=ERROR msg="save failed" error="disk is full"`) == `
    Message: "save failed"
    Error: "disk is full"

    One chain fits this line.

    Chain 1: p.Save → p.write
    Fixed text: 23 of 23 bytes
      #1  p.go:5  p.Save logs "save failed" with {#2}
      #2  p.go:5  p.Save calls p.write
      #3  p.go:4  p.write writes "disk is full"
    Likely origin: p.write at p.go:4

    `
}

test "an Attr that's written out is the field that slog's function would make" {
  attr = each(
    `slog.Attr{Key: "error", Value: VALUE}`,
    `slog.Attr{Value: VALUE, Key: key}`,
    `slog.Attr{"error", VALUE}`,
    `Attr{Key: "error", Value: (VALUE)}`,
    `slog.Any("error", VALUE)`,
  )

  value = each(`slog.StringValue(err.Error())`, `slog.AnyValue(err)`, `slog.AnyValue(err.Error())`)
  call = each(
    `l.Error("no", ATTR)`,
    `l.Error("no", attr(err)); l.Error("other", attr(b()))`,
    `l.With(attr(err)).Error("no", slog.Attr{Key: "undo", Value: slog.AnyValue(b())})`,
    `l.LogAttrs(ctx, slog.LevelError, "no", []slog.Attr{ATTR}...)`,
  )

  file = using("*slog.Logger", call, `
    const key = "error"
    type Attr = slog.Attr
    func attr(err error) slog.Attr { if err == nil { return slog.Attr{} }; return ATTR }
    `)

  expect_logged(file.replace("ATTR", attr).replace("VALUE", value))
}

test "a slog.Value may be kept in a variable, follow a key, or be in a list's literal" {
  body = each(
    `v := slog.AnyValue(err); l.Error("no", slog.Attr{Key: "error", Value: v})`,
    `l.Error("no", "error", slog.StringValue(err.Error()))`,
    `l.LogAttrs(ctx, slog.LevelError, "no", []slog.Attr{{Key: "error", Value: slog.AnyValue(err)}}...)`,
  )

  expect_logged(using("*slog.Logger", body))
}

test "a written Attr's string has just the chains that it has with slog.String" {
  (text, line) = (each(`"x"`, `s`, `"x " + s`), "msg=no error={each("x", `"x y"`, "y")}")
  written = `slog.Error("no", slog.Attr{Key: "error", Value: slog.StringValue(TEXT)})`
  called = `slog.Error("no", slog.String("error", TEXT))`
  expect log_chains(using("int", written.replace("TEXT", text)), line)
    == log_chains(using("int", called.replace("TEXT", text)), line)
}

test "a group's error isn't the line's, and nor is one in another library's pair" {
  field = each(
    `slog.Attr{Key: "error", Value: slog.GroupValue(slog.Any("error", err))}`,
    `slog.Group("g", slog.Attr{Key: "error", Value: slog.AnyValue(err)})`,
    `lib.Attr{Key: "error", Value: slog.AnyValue(err)}`,
    `slog.Attr{Key: "error"}`,
  )

  expect log_chains(using("int", "slog.Error(`no`, {field})"), "msg=no error=a") == ["a!"]
}
