#!/bin/sh
# Takes a backup of a yard's data folder, or restores one. README.md says how, under Backups.
#
# Each builds a draft beside its target, checks it, and only then renames it into place. Nothing but
# that draft is ever removed or overwritten.
set -eu

draft=

finish() {
  status=$?
  if [ -n "$draft" ]; then rm -rf -- "$draft"; fi
  if [ "$status" != 0 ]; then echo "backup.sh: FAILED" >&2; fi
}

trap finish EXIT
trap 'exit 1' HUP INT TERM

fail() {
  echo "backup.sh: $1" >&2
  exit 1
}

holds_data() { [ -s "$1/state.0" ] || [ -s "$1/state.1" ]; }

# A running server locks its journals, with a kind of lock that flock(1) doesn't see.
check_stopped() {
  locks=$(cat /proc/locks)
  for journal in "$1/state.0" "$1/state.1"; do
    [ -e "$journal" ] || continue
    inode=$(stat -L -c %i "$journal")
    case $locks in *":$inode "*) fail "a server is running on $1, so stop it first" ;; esac
  done
}

take() {
  data=$(realpath -m -- "$1")
  backup=$(realpath -m -- "$2")
  holds_data "$data" || fail "$1 is missing or holds no yard"
  check_stopped "$data"
  [ ! -e "$backup" ] || fail "$2 is already there, so choose a new name"

  draft=$(mktemp "$backup.unfinished-XXXXXX")
  tar -cz -C "$data" . >"$draft"
  sync "$draft"
  tar --compare -z -C "$data" <"$draft" >&2

  # If the name has been taken meanwhile, some versions of mv do nothing and succeed.
  mv -nT "$draft" "$backup"
  [ ! -e "$draft" ] || fail "$2 is already there, so choose a new name"
  sync "$(dirname "$backup")"
  echo "Backed up $1 to $2"
}

restore() {
  backup=$(realpath -m -- "$1")
  data=$(realpath -m -- "$2")
  [ -e "$backup" ] || fail "there's no backup $1"
  [ -d "$data" ] || [ ! -e "$data" ] || fail "$2 isn't a folder"

  draft=$(mktemp -d "$data.unfinished-XXXXXX")
  if [ -d "$backup" ]; then
    # This one was made by cp, which puts a repeated copy inside the first.
    for inner in "$backup"/*/; do
      if holds_data "$inner"; then
        fail "$1 has a second copy in it, which may be newer. Restore $inner, or move it away"
      fi
    done

    check_stopped "$backup"
    cp -a "$backup/." "$draft"
  else
    gzip --test <"$backup"
    tar -xz -C "$draft" <"$backup"
  fi

  holds_data "$draft" || fail "$1 holds no yard"
  sync "$draft"/* "$draft"

  if [ -e "$data" ]; then
    check_stopped "$data"
    aside=$(mktemp -u "$data-set-aside-$(date +%F-%H%M%S)-XXXX")
    mv -T "$data" "$aside"
    echo "Set $2 aside as $aside"
  fi

  mv -T "$draft" "$data"
  sync "$(dirname "$data")"
  echo "Restored $1 to $2"
}

case "$# ${1-}" in
  "3 take") take "$2" "$3" ;;
  "3 restore") restore "$2" "$3" ;;
  *) fail "use it as 'backup.sh take FOLDER BACKUP' or 'backup.sh restore BACKUP FOLDER'" ;;
esac
