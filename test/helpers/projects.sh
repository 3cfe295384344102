# For the scripts that try this package as a user would, in new projects. Source it.
set -euo pipefail

package=$(cd "$(dirname "${BASH_SOURCE[0]}")/../.." && pwd)
pages=("$package/README.md")
work=$(mktemp -d)
trap 'rm -rf "$work"' EXIT

# Runs a command, and only shows what it printed if it fails.
quietly() { "$@" > "$work/log" 2>&1 || { cat "$work/log"; exit 1; }; }

# Enters a new project called $1, whose program is the standard input.
new_project() {
  echo "$1"
  quietly stet new "$work/$1" tool empty
  cd "$work/$1"
  cat > src/main.stet
  quietly stet add "$package" local/flatwalk
}

# Prints the example that one of the pages opens with ```stet file=$1.stet.
example() {
  awk -v fence="\`\`\`stet file=$1.stet" '/^```/ { inside = $0 == fence; next } inside' "${pages[@]}"
}

# Runs $1, a build of the example job, as the job's runs $2 to 12, and numbers what it prints.
run_job() { for run in $(seq "$2" 12); do "$1" | sed "s/^/$run: /"; done; }
