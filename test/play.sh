#!/bin/sh
# Starts the built server, opens its first screen in Chromium, and saves a picture in tmp/frames.png.
# It fails on a 500, or if the page is blank, or logs or throws an error.
# It's skipped if Chromium doesn't start. To have it fail instead, as in CI, remove --skip-without-chromium.
cd "$(dirname "$0")/.." || exit

# screenshots.mjs removes Chromium's profile while Chromium's helper processes are still running. On a busy
# machine they write to it meanwhile, and the removal fails with ENOTEMPTY. So Chromium is started with
# another profile, in this script's TMPDIR, which `stet test` removes afterwards.
if REAL_CHROME=${CHROME:-$(command -v chromium)}; then
  scratch=$(mktemp -d) || exit
  export REAL_CHROME CHROME="$scratch/chromium"
  cat > "$CHROME" <<'END'
#!/bin/sh
for argument; do
  shift
  case $argument in --user-data-dir=*) argument=--user-data-dir=$(mktemp -d) ;; esac
  set -- "$@" "$argument"
done
exec "$REAL_CHROME" "$@"
END
  chmod +x "$CHROME"
fi

exec node "$STET_ROOT/web/browser/screenshots.mjs" --skip-without-chromium "$PROGRAM" tmp/frames.png
